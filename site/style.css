@import "stet/look";

@palette { color: #b4531f; gray: warm }

:root {
  --font-heading: "Iowan Old Style", "Palatino Linotype", Palatino, Georgia, serif;
  --radius: 10px;
  --wall: light-dark(#ecdfcb, #3a332c);
  --wall-light: light-dark(#faf3e6, #574c40);
}

.finish-ink { --plate: #191b22; --dark-letter: #424654; --lit-letter: #fff1cf; --glow: #ffab3d }
.finish-forest { --plate: #12322a; --dark-letter: #35604f; --lit-letter: #f8ffdf; --glow: #c4e86b }
.finish-berry { --plate: #571428; --dark-letter: #873a50; --lit-letter: #fff0ea; --glow: #ff9482 }
.finish-ocean { --plate: #0f2b4d; --dark-letter: #32557f; --lit-letter: #edfcff; --glow: #54ccff }
.finish-paper { --plate: #fffcf5; --dark-letter: #dad1c0; --lit-letter: #a32c10; --glow: transparent }

/* On a wide screen the clock stays in view while the workbench beside it scrolls. */
.studio {
  display: grid;
  grid-template: "stage masthead" auto "stage workbench" 1fr / minmax(0, 1fr) minmax(27rem, 35%);
  min-height: 100dvh;
}

.stage {
  grid-area: stage;
  position: sticky;
  top: 0;
  display: flex;
  flex-direction: column;
  gap: 1.25rem;
  height: 100dvh;
  min-height: 30rem;
  padding: 1rem 2rem;
  background: radial-gradient(ellipse at 50% 30%, var(--wall-light), var(--wall) 80%);
}

.masthead { grid-area: masthead; padding: 1.75rem 2rem 1rem }
.masthead h1 { margin: 0; font-size: 2.25rem; font-weight: 500 }
.masthead em { color: var(--primary-text) }
.masthead p { margin: 0.25rem 0 0; color: var(--muted-foreground) }

.workbench { grid-area: workbench; min-width: 0; padding: 0 2rem 3rem }
.workbench section { margin-top: 1.25rem }
.workbench section + section { margin-top: 2rem }
.workbench h2 { margin: 0; font: 600 1.35rem/1.3 var(--font-heading) }
.workbench .hint { margin: 0.15rem 0 0.75rem; font-size: 0.875rem; color: var(--muted-foreground) }
#kept { margin: 1rem 0 0 }
#rude { margin: 0 }

/* A refusal may quote a very long word, under its field or in a toast. */
.danger[role="alert"], [data-kind="error"] { overflow-wrap: anywhere }

@media (max-width: 900px) {
  .studio { display: block }
  .stage { position: static; height: auto; min-height: 0; padding: 1rem }
  .masthead, .workbench { padding: 1rem }
  .masthead h1 { font-size: 1.9rem }
}

/* A printout has only what's on the wall. */
@media print {
  .studio { display: block; min-height: 0 }
  .stage { position: static; height: auto; padding: 0; background: none }
  .masthead, .workbench, .studio .stage > :not(.wall) { display: none }
}
