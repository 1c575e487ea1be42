@import "stet/look";

@palette { color: #17705f; gray: warm }

:root {
  --font-heading: "Iowan Old Style", "Palatino Linotype", Palatino, Georgia, serif;
  --font-size: 15px;
  --radius: 10px;
  --paper: light-dark(#faf6ee, #171614);
  --paper-shade: light-dark(#f6efe0, #24211c);
  --thread: light-dark(#c8602c, #ee9561);
}

/* The frame */
body, .shell { background: var(--paper) }
.brand { font: 700 1.2rem var(--font-heading); white-space: nowrap }
@media (width < 70rem) { .shell > header .wide-only { display: none } }
@media (44rem < width < 70rem) { .shell > header nav svg { display: none } }
main { box-sizing: border-box; width: 100%; max-width: 76rem; margin-inline: auto; padding: 1.5rem clamp(0.9rem, 3vw, 2rem) 4rem }
main h1 { font-size: clamp(1.6rem, 4vw, 2.2rem); line-height: 1.15 }
main h2, main h3, dialog h2 { font-family: var(--font-heading) }
main h2 { font-size: 1.3rem }
main :is(p, h2, h3) { margin: 0 }
main [tabindex="-1"] { outline: none }

.screen-title { display: flex; flex-wrap: wrap; gap: 0.75rem 1.5rem; align-items: end; justify-content: space-between; margin-bottom: 1.25rem }
.screen-title select { width: min(20rem, 100%) }
.screen-title p { margin-top: 0.35rem; color: var(--muted-foreground) }

.with-aside { display: grid; grid-template-columns: minmax(0, 1fr) 20rem; gap: 1.5rem; align-items: start }
.with-aside > aside, .cards { display: grid; grid-template-columns: minmax(0, 1fr); gap: 1rem }
@media (max-width: 62rem) { .with-aside { grid-template-columns: minmax(0, 1fr) } }

.panel, .ring-card { background: var(--card); border: 1px solid var(--border); border-radius: 14px; overflow-wrap: anywhere }
.panel { --background: var(--card); display: grid; grid-template-columns: minmax(0, 1fr); gap: 0.6rem; padding: 1.1rem }
.panel ol, .panel ul, .trades { margin: 0; padding: 0; list-style: none }

/* A ring, proposed or started */
.ring-card { display: grid; grid-template-columns: 17rem minmax(0, 1fr); overflow: hidden }
.ring-card .drawing { display: grid; align-items: center; padding: 0.75rem; background: var(--paper-shade) }
.ring-card .details { display: flex; flex-direction: column; gap: 0.5rem; padding: 1.1rem 1.25rem }
.ring-card header, .ring-card footer { display: flex; flex-wrap: wrap; gap: 0.5rem 0.75rem; align-items: center }
.ring-card h3 { font-size: 1.3rem }
.ring-card footer { margin-top: auto; justify-content: end }
.reason { flex: 1 1 12rem; color: var(--muted-foreground) }

.trade { display: flex; flex-wrap: wrap; gap: 0.35rem 0.9rem; align-items: center; padding-block: 0.5rem; border-top: 1px solid var(--border) }
.trade .who { display: grid; flex: 0 0 8.5rem }
.trade .who small, .trade .terms { color: var(--muted-foreground) }
.trade .terms { flex: 1 1 15rem }
.trade .verb { display: inline-block; width: 2.4rem }
.trade .trip svg { width: 1em; height: 1em; margin-inline: 0.2em 0.3em; vertical-align: -0.15em; color: var(--thread) }
.by-request { padding-inline-start: 0.6rem; border-inline-start: 2px solid var(--thread); font-size: 0.9rem }
.trade .by-request { margin-top: 0.3rem }
.item-name { font-weight: 500; color: var(--foreground) }

@media (max-width: 44rem) {
  .ring-card { grid-template-columns: minmax(0, 1fr) }
  .trade .who { display: flex; flex-basis: 100%; gap: 0.5rem; align-items: baseline }
}

/* The queue */
.queue li { display: flex; gap: 0.6rem; align-items: center; padding-block: 0.25rem }
.queue .name { flex: 1 }
.queue .wait { min-width: 3.6rem; text-align: end; white-space: nowrap; color: var(--muted-foreground); font-variant-numeric: tabular-nums }

/* Rings that have started */
.steps { display: flex; flex-wrap: wrap; gap: 0.25rem 1rem; align-items: center }
.steps label { display: flex; gap: 0.4rem; align-items: center; white-space: nowrap }
.steps label:has(:disabled:not(:checked)) { color: var(--muted-foreground) }
.blank { justify-items: center; padding: 2.5rem 1.5rem; text-align: center; color: var(--muted-foreground) }

.history header { display: flex; flex-wrap: wrap; gap: 0.25rem 1rem; align-items: baseline }
.history li { display: flex; flex-wrap: wrap; gap: 0.35rem 1rem; align-items: center; padding-block: 0.6rem; border-top: 1px solid var(--border) }
.history li div { flex: 1 1 14rem }
.history .pictures { width: 7rem; font-size: 1.3rem; white-space: nowrap }
.called-off .pictures { filter: grayscale(1); opacity: 0.6 }

/* Withdrawals */
.replacements { padding: 1.1rem; border: 1px dashed var(--thread); border-radius: 18px; background: var(--warning-soft); scroll-margin-top: 6rem }
.replacements > header { display: flex; align-items: center; justify-content: space-between; margin-bottom: -0.6rem }
.preview { padding: 0.8rem 1rem; border-radius: var(--radius); background: var(--paper-shade) }
.outlook { margin: 0.4rem 0 0; padding-inline-start: 1.2rem; color: var(--muted-foreground) }
.outlook [data-standing="proposed"] { color: var(--success); font-weight: 500 }

/* The register */
.titled { display: inline-flex; gap: 0.6rem; align-items: center }
.offices li, .kinds li { display: flex; gap: 0.4rem; align-items: center; padding-block: 0.2rem }
.offices .name, .kinds .name { flex: 1 }
.form-dialog { width: min(36rem, 100vw - 2rem) }
.form-dialog [role="option"] { white-space: normal; overflow-wrap: anywhere }
.field { display: grid; gap: 0.35rem }
.field small { color: var(--muted-foreground) }
.field-pair { display: grid; grid-template-columns: repeat(auto-fit, minmax(12rem, 1fr)); gap: 0.9rem }
.named-picture { display: grid; grid-template-columns: minmax(0, 1fr) auto; gap: 0.6rem; align-items: end }
.picture-button { font-size: 1.3rem }
.picture-grid { display: grid; grid-template-columns: repeat(7, 1fr) }
.picture-grid button { padding: 0; font-size: 1.25rem }

.picture { display: grid; flex: none; place-items: center; width: 2.4rem; height: 2.4rem; border-radius: 50%; background: var(--paper-shade); font-size: 1.3rem }
.stacked { display: inline-grid }
.stacked small { font-weight: 400; color: var(--muted-foreground) }
.things td, .requests td { white-space: normal }
.things .title { display: inline; width: auto; font-weight: 600; text-align: start }
.things .title:hover { text-decoration: underline }
.wishes { display: flex; flex-wrap: wrap; gap: 0.25rem }
.wishes li { padding: 0.1rem 0.55rem; border: 1px solid var(--border); border-radius: 1rem; font-size: 0.87rem }
.wishes .any { border-color: var(--thread) }
.wishes .too-far { border-style: dashed; color: var(--muted-foreground) }

.badge[data-standing="waiting"] { background: var(--warning-soft); color: var(--warning) }
.badge[data-standing="proposed"] { background: var(--selected); color: var(--primary-text) }
.badge[data-standing="in_ring"] { background: var(--primary); color: var(--primary-foreground) }

/* The Wanted list */
.wanted li { display: flex; gap: 0.75rem; align-items: start; justify-content: space-between; padding-block: 0.5rem; border-top: 1px solid var(--border) }
.wanted .badge { flex: none }

/* Questions to ask */
.questions { border-color: var(--thread) }
.questions li { display: grid; gap: 0.4rem }
.questions li + li { margin-top: 0.8rem; padding-top: 0.8rem; border-top: 1px solid var(--border) }
.question { font-weight: 600 }

/* The club as a whole */
.notice { display: flex; flex-wrap: wrap; gap: 0.5rem 1rem; align-items: center; justify-content: space-between; margin-bottom: 1.25rem; padding: 0.5rem 0.6rem 0.5rem 1rem; border-radius: var(--radius); background: var(--selected) }
.notice button { background: var(--card) }
.notice.problem { background: var(--destructive-soft) }
.club-menu { display: grid; gap: 0.5rem }
.club-menu p { margin: 0 }
.first-steps { gap: 1rem; padding: 2rem }
.first-steps p { max-width: 36rem }
.first-steps .pictures { font-size: 2.2rem; color: var(--thread) }
.first-steps ol { padding-inline-start: 1.5rem; list-style: decimal; line-height: 2 }
.first-steps .done::marker { content: "✓  "; color: var(--success) }

/* Beside the map */
.legend { display: flex; flex-wrap: wrap; gap: 0.25rem 1.5rem; justify-content: center; color: var(--muted-foreground) }
.legend li::before { content: ""; display: inline-block; width: 1.6rem; margin-inline-end: 0.5rem; border-top: 1px solid var(--input); vertical-align: middle }
.legend [data-standing="proposed"]::before { border-top: 3px dotted var(--thread) }
.legend [data-standing="in_ring"]::before { border-top: 3px solid var(--primary-text) }
.chosen h3 { font: 600 0.9rem var(--font-sans) }
.possible li { display: grid; grid-template-columns: minmax(0, 1fr) auto; gap: 0.75rem; align-items: center; padding-block: 0.6rem; border-top: 1px solid var(--border) }
