@import "stet/look";

@palette { color: #5f7120; gray: warm }

:root {
  --radius: 10px;
  --font-size: 16px;
  --font-heading: "Iowan Old Style", "Palatino Linotype", Palatino, Georgia, serif;
  --background: light-dark(#fcf9f0, #16170f);
  --card: light-dark(#fff, #202118);

  /* The glazes that the jar is painted with. */
  --cobalt: light-dark(#2456a6, #6c9be6);
  --lemon: #f4c542;
  --terracotta: #cf5f36;

  /* Whatever is the reader's own is the color of a ripe olive. */
  --my-olive: light-dark(#7b2d6e, #d490c8);
}

/* A name can be 100 letters with no space in it. */
body { overflow-wrap: anywhere }
.shell > header { overflow-wrap: normal }
.account-link .wide-only { max-width: 12rem; overflow: hidden; text-overflow: ellipsis }

h1 { font-size: 1.9rem }
h2 { font-size: 1.35rem; font-family: var(--font-heading) }
main section:not(.card) { border-top: 0 }

/* A strip of painted tiles runs along the top of every screen. */
body::before {
  content: "";
  display: block;
  height: 6px;
  background: repeating-linear-gradient(-45deg,
    var(--cobalt) 0 12px, var(--lemon) 12px 24px, var(--terracotta) 24px 36px, var(--lemon) 36px 48px);
}

.brand { font-family: var(--font-heading); font-size: 1.15rem }
.brand img { width: 1.75rem }
nav .badge { padding-inline: .5em; border-radius: 1em; background: var(--lemon); color: #3b2f05 }
.account-link { --gap: .5rem; color: inherit; text-decoration: none }

.two-columns {
  display: grid;
  grid-template-columns: minmax(0, 1fr) 21rem;
  gap: 2rem 3rem;
  align-items: start;
}

.two-columns section:not(.card) { padding-top: 0 }
@media (max-width: 56rem) { .two-columns { grid-template-columns: minmax(0, 1fr) } }

.card.stack > :is(h2, header) { margin-block: 0 }
/* A screen with only a few words to say, under the jar or by themselves. */
.interlude {
  display: grid;
  justify-items: center;
  gap: .75rem;
  max-width: 30rem;
  margin-inline: auto;
  padding: 1rem 1rem 2rem;
  text-align: center;
}

.interlude > * { margin-block: 0 }
.interlude > svg[role=img] { max-width: 13rem }

.note { display: flex; gap: .5rem; max-width: none; font-size: .875rem }
.note svg { flex: none; margin-top: .15rem }
.short-form { max-width: 28rem }
.table-buttons { --gap: .25rem; flex-wrap: nowrap; justify-content: end }

.sign-in { width: 100%; max-width: 24rem }
.signed-out { visibility: hidden }
.sign-in-again { width: 26rem; border: 0; background: none; box-shadow: none }
.sign-in-again[open] { display: grid; gap: 1rem }
.sign-in-again > .row { order: -1 }
.sign-in-again::backdrop { background: var(--background) }
fieldset[name=code] { display: contents }
