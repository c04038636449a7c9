// The picture that's on the tray.
import router
import ./picture { Number, Picture }
import ./sand { Sand }

pub var picture = Picture(asked_number() else random_number())
pub var sand = Sand(@picture.grains())

// An address such as ?picture=12 names a picture.
fn asked_number() -> Number? { Number.of(try (try router.query("picture")).to_int()) }

fn random_number() -> Number { 1 + Random.below(9999) }
