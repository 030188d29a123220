@import "stet/look";

/* A workshop manual: black ink on warm paper, with red for measurements. */
@palette { color: #b5371b; gray: warm; buttons: ink }

:root {
  --radius: 2px;
  --font-heading: "Iowan Old Style", Charter, Georgia, "Liberation Serif", serif;
  --font-caption: ui-monospace, "SF Mono", Menlo, Consolas, "Liberation Mono", monospace;
  --background: light-dark(#f7f3ea, #171513);
  --paper: light-dark(#fffefb, #211e1b);
  --secondary: light-dark(#eee8d9, #2c2824);
  --rule: 1px solid var(--foreground);
}

h1 { font-size: clamp(1.75rem, 4vw, 2.5rem); font-weight: 600; line-height: 1.15; overflow-wrap: anywhere }
h2 { font: 600 1.5rem/1.25 var(--font-heading) }

dialog h2 { overflow-wrap: anywhere }
form > p { margin: 0 }

.caption {
  font: 0.75rem/1.5 var(--font-caption);
  letter-spacing: 0.06em;
  text-transform: uppercase;
  color: var(--muted-foreground);
  overflow-wrap: anywhere;
}

/* A plate is a ruled box with a numbered caption along its foot. */
.plate { display: flex; flex-direction: column; min-width: 0; margin: 0; border: var(--rule); background: var(--paper) }

.plate > figcaption {
  display: flex;
  align-items: center;
  gap: 0.75rem;
  min-height: 3rem;
  margin: auto 0 0;
  padding: 0.375rem 1rem;
  border-top: var(--rule);
}

.plates { display: grid; grid-template-columns: repeat(auto-fill, minmax(min(19rem, 100%), 1fr)); gap: 1.25rem }
.figure-number { font: italic 600 1.125rem var(--font-heading); color: var(--foreground); white-space: nowrap }

.note { max-width: 44rem; font: italic 1.125rem/1.4 var(--font-heading); overflow-wrap: anywhere }
.card { border: var(--rule); background: var(--paper) }
.lobby { max-width: 40rem; margin-inline: auto; padding: 2.5rem 1rem }
.short-form { max-width: 28rem }
.own-name { max-width: 14rem; overflow: hidden; text-overflow: ellipsis }

.sign-in { width: 100%; max-width: 26rem; margin-inline: auto }
.signed-out { visibility: hidden }
.sign-in-again { width: 28rem; border: 0; background: none; box-shadow: none }
.sign-in-again[open] { display: grid; gap: 1rem }
.sign-in-again > .row { order: -1 }
.sign-in-again::backdrop { background: var(--background) }
