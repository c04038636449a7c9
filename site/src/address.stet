// An address such as ?picture=12 names a picture.
import router
import ./picture { Number }
import ./saved_sweeps
import ./session

// The picture that the page opens on.
pub fn opening_number() -> Number {
  asked_number() else saved_sweeps.under_way().first()?.number else random_number()
}

fn asked_number() -> Number? { Number.of(try (try router.query("picture")).to_int()) }

fn random_number() -> Number { 1 + Random.below(9999) }

task name_picture_in_address {
  restart on session.picture.number

  router.replace("?picture={session.picture.number}")
}
