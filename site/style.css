@import "stet/look";

@palette { color: #23498f; gray: warm; buttons: ink }

/* The page is set like a newspaper: ink on newsprint, with a comic's dots for its shades. */
:root {
  --radius: 5px;
  --font-size: 14px;
  --font-heading: "Iowan Old Style", Charter, Georgia, "Liberation Serif", serif;
  --newsprint: light-dark(#f7f3e9, #171614);
  --sheet: light-dark(#fffdf8, #211f1c);
  --ink: light-dark(#221f1a, #eee8da);
  --rule: light-dark(#ddd5c3, #3b3832);
  --green: light-dark(#1c6137, #9bdcb0);
  --green-tint: light-dark(#d8efd6, #1b3524);
  --amber: light-dark(#6e4600, #f5cf7a);
  --amber-tint: light-dark(#fdefc0, #3a2e10);
  --amber-dot: light-dark(#f2d27c, #574415);
  --gray: light-dark(#5a554b, #b3ad9f);
  --gray-tint: light-dark(#e8e3d7, #2a2824);
  --gray-line: light-dark(#d2cbbb, #3b3832);
  --red: light-dark(#b9281c, #ff9a8c);
  --red-fill: light-dark(#c53123, #b32f22);
  --red-tint: light-dark(#fde3dd, #45201b);
  --blue: light-dark(#23498f, #a4c2ff);
  --blue-fill: light-dark(#2f5aa8, #3a63b3);
  --blue-tint: light-dark(#dbe6f8, #1f2e4b);
}

body { background: var(--newsprint); color: var(--ink) }

.app {
  display: grid;
  grid-template: auto auto minmax(0, 1fr) / minmax(0, 1fr) 380px;
  height: 100dvh;

  /* The second row is empty unless there's a warning of unsaved changes. */
  > :is(main, aside) { grid-row: 3 }
}

h2, h3 { font-family: var(--font-heading) }

/* A dialog may be drawn inside a table cell, whose text is kept on one line. */
dialog { white-space: normal; text-align: start }

/* A deal's form grows downward, so that its warning moves no box from under the pointer. */
dialog.deal-form { --top: max(0.5rem, 50dvh - 23rem); margin-top: var(--top); max-height: calc(100dvh - var(--top) - 0.5rem) }
dialog.deal-form form { gap: 12px }

.masthead {
  grid-column: 1 / -1;
  display: flex;
  flex-wrap: wrap;
  align-items: center;
  gap: 4px 24px;
  padding: 10px 20px;
  border-bottom: 4px double var(--ink);

  .tools { display: flex; gap: 2px; margin-inline-start: auto }
  h1 { margin: 0; font-size: 1.9rem; font-weight: 700; letter-spacing: -0.02em }
}

.workspace { display: flex; flex-direction: column; gap: 12px; height: 100%; padding: 14px 20px 16px; overflow-y: auto }
.masthead [role="tablist"] { border: 0; box-shadow: none }

.panel {
  display: flex;
  flex-direction: column;
  gap: 18px;
  padding: 16px 18px;
  overflow-y: auto;
  background: var(--sheet);
  border-left: 1px solid var(--rule);

  &:has(.checklist) { gap: 10px }
  section { display: grid; grid-template-columns: minmax(0, 1fr); gap: 8px }
  h2, h3, p { margin: 0 }
  h2 { font-size: 1.5rem; line-height: 1.15; overflow-wrap: anywhere }
  h3 { padding-bottom: 3px; border-bottom: 1px solid var(--ink); font-size: 1.1rem }
}

.panel-header {
  display: flex;
  align-items: center;
  gap: 4px;


  hgroup { flex: 1; min-width: 0 }
  p { color: var(--muted-foreground); font-size: 0.8rem; letter-spacing: 0.08em; text-transform: uppercase }
}

.panel-footer {
  position: sticky;
  bottom: -16px;
  z-index: 2;
  display: flex;
  flex-wrap: wrap;
  justify-content: end;
  gap: 8px;
  margin: auto -18px -16px;
  padding: 10px 18px;
  border-top: 1px solid var(--rule);
  background: var(--sheet);

  p { flex-basis: 100% }
}

.notes { display: grid; gap: 6px; margin: 0; padding: 0; list-style: none }

.note {
  position: relative;
  display: grid;
  gap: 1px;
  margin: 0;
  padding: 7px 10px;
  border-left: 3px solid var(--blue-fill);
  border-radius: 0 4px 4px 0;
  background: var(--newsprint);

  small { display: block; color: var(--muted-foreground); font-size: 0.88rem; text-wrap: balance }
  .rival { margin-top: 4px }
  &.clash { border-color: var(--red-fill); background: var(--red-tint) }
}

.ended .note { border-color: var(--green); background: var(--green-tint) }
.note-buttons { position: absolute; top: 4px; right: 4px; display: flex }
.all-clear { display: flex; align-items: center; gap: 6px; margin: 0; color: var(--green); font-weight: 600 }
.problem { margin: 0; color: var(--red) }

.cell-editor {
  width: min(28rem, 100vw - 12px);
  max-width: none;
  padding: 12px;
  border: 2px solid var(--ink);
  border-radius: var(--radius);
  color: var(--ink);
  background: var(--sheet);
  box-shadow: 5px 5px 0 rgb(0 0 0 / 0.25);
  overflow-y: auto;

  form { display: grid; gap: 8px }
  .only-in { display: block; font-size: inherit }

  /* Sixty names would push the buttons out of sight. Half a line shows that there are more. */
  small { max-height: 4.5lh; overflow-y: auto }
  p { margin: 0 }
  footer { margin: 0; padding: 0; border: 0 }
}

.verdict {
  display: grid;
  gap: 2px;
  padding: 10px 12px;
  border-radius: 4px;

  strong { font: 700 1.3rem/1.2 var(--font-heading) }
}

.clear-counties { display: grid; justify-items: start; gap: 4px; padding: 10px 12px; border-radius: 4px; scroll-margin-bottom: 10rem }

.shade-available { color: var(--green); background: var(--green-tint) }

.shade-clash { color: #fff; background: var(--red-fill) }

.shade-opens {
  color: var(--amber);
  background: radial-gradient(var(--amber-dot) 1px, transparent 1.4px) 0 0 / 6px 6px, var(--amber-tint);
}

.shade-blocked {
  color: var(--gray);
  background: repeating-linear-gradient(135deg, var(--gray-line) 0 1px, transparent 1px 7px), var(--gray-tint);
}

.legend {
  display: flex;
  flex-wrap: wrap;
  gap: 4px 14px;
  margin: 0;
  padding: 0;
  list-style: none;
  font-size: 0.9rem;

  li { display: flex; align-items: center; gap: 5px; margin: 0 }
}

.swatch { width: 14px; height: 14px; border-radius: 3px; box-shadow: inset 0 0 0 1px color-mix(in srgb, currentColor 45%, transparent) }

/* The panel is on the right, and notices would cover its buttons. */
.toasts { --toasts-inset: auto auto 1rem 1rem }

.swatch.shade-sold { background: var(--blue-fill) }

/* These restyle extra/data_table, so they can't be in the grid's own sheet. */
.territory-grid {
  min-height: 8rem;
  border: 1px solid var(--rule);
  border-radius: var(--radius);
  background: var(--sheet);
  margin-inline: 0;
  padding-inline: 0;

  /* The papers share the width evenly, and scroll once each is down to the least that a cell needs. */
  table { table-layout: fixed; width: max(100%, 156px + 106px * var(--papers)) }
  th, td { height: 1px; padding: 2px; border: 0; background: var(--sheet) }
  thead th { border-bottom: 1px solid var(--ink) }
  &.previewing { outline: 2px dashed var(--blue); outline-offset: 2px }
  thead th:first-child { padding-inline: 10px }
}

.contracts { margin-inline: 0; border: 1px solid var(--rule); border-radius: var(--radius); background: var(--sheet); --row-background: var(--sheet) }

/* On a narrow screen the page scrolls as one column, and whatever is open rises from the bottom. */
@media (width < 960px) {
  .app { display: block; height: auto }
  .masthead { gap: 0 16px; padding: 8px 12px }
  .masthead h1 { font-size: 1.5rem }
  .workspace { height: auto; padding: 12px; overflow: visible }
  .territory-grid { max-height: 80dvh }
  .panel { border-left: 0; border-top: 1px solid var(--rule) }

  .panel.open {
    position: fixed;
    inset: auto 0 0;
    z-index: 10;
    max-height: 58dvh;
    border-top: 2px solid var(--ink);
    box-shadow: 0 -6px 20px rgb(0 0 0 / 0.2);
  }

  .app:has(.panel.open) { padding-bottom: 58dvh }
  .toasts { --toasts-inset: 0.5rem auto auto 0.5rem }
}

@media (width < 600px) {
  .masthead [role="tablist"] { order: 1; flex-basis: 100% }
}
