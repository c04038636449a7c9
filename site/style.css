@import "stet/look";

@palette { color: #d9b36a; gray: warm }

:root {
  --font-heading: "Iowan Old Style", "Palatino Linotype", Palatino, "Book Antiqua", Georgia, serif;
  --radius: 12px;
  --night: #131114;
  --brass: #d9b36a;
  --ink: #efe6d6;
  --faint-ink: #aaa092;
  background: var(--night);
}

body { margin: 0; background: var(--night) }

main {
  display: grid;
  grid-template-columns: minmax(0, 1fr) 23rem;
  height: 100dvh;
  color: var(--ink);
  background: radial-gradient(circle at 38% 42%, #2b2322, var(--night) 70%);
}

h1, h2 { font-weight: 400; line-height: 1.15 }

.stage {
  position: relative;
  display: grid;
  place-items: center;
  overflow: hidden;
  container-type: size;
}

.panel { padding: 2rem 2.5rem 2rem 1.5rem }
