@import "stet/look";

@palette { color: #56b8f0; gray: cool }

/* src/drawing/pen.stet gives these colors the same meanings on the canvas. */
:root {
  --safe: #5ff0c8;
  --harm: #ff6b5a;
  --work: #ffc94d;
  --picked: #c77dff;
  --suit: #ff8a3d;
  --chalk: #eef3ff;
  --water: #56b8f0;
  --console: #090d1b;
  --raised: #121a30;
  --rule: #232d4a;
}

body { background: var(--console) }

/* The frame */

.game {
  display: grid;
  grid-template:
    "title stage" auto
    "panel stage" minmax(0, 1fr)
    "tools advice" auto / clamp(21rem, 100vw - 100dvh, 26rem) minmax(0, 1fr);
  height: 100dvh;
  background: var(--console);
  font-variant-numeric: tabular-nums;
}

.game > header { grid-area: title; padding: 1.25rem 1.25rem 1rem }
h1 { font-size: 0.85rem; font-weight: 500; letter-spacing: 0.3em; text-transform: uppercase }
h1 span { display: block; color: var(--water); font-size: 1.75rem; font-weight: 800; letter-spacing: 0.06em }

.game > header nav { display: flex; gap: 0.4rem; margin-top: 0.6rem }

nav button, .log button:not(.primary) { background: var(--rule) }

.game > canvas { grid-area: stage; width: 100%; height: 100%; contain: size; cursor: crosshair; touch-action: none; user-select: none }

aside { grid-area: panel; display: flex; flex-direction: column; gap: 0.7rem; padding: 0 1.25rem 1rem; overflow-y: auto; scroll-padding-top: 9rem; container-type: inline-size }
aside > * { flex: none }
aside h2 { font-size: 1.05rem }
aside h3 { font-size: 0.72rem; font-weight: 600; letter-spacing: 0.14em; text-transform: uppercase }
.toasts { --toasts-inset: 1rem 1rem auto auto }

.tools { grid-area: tools; display: grid; grid-template-columns: 1fr 1fr 1.42fr 1.72fr 1.12fr 1fr; gap: 0.1rem; padding: 0.5rem; border-top: 1px solid var(--rule) }
.tools button { flex-direction: column; gap: 0.2rem; height: auto; padding: 0.45rem 0; font-size: 0.72rem; white-space: nowrap }
.tools svg { width: 1.1rem; height: 1.1rem }
.tools [aria-pressed="true"] { background: var(--rule); color: var(--water) }

/* Instruments */

.forecast { display: grid; gap: 0.3rem; padding: 0.9rem 1rem; border: 1px solid var(--rule); border-radius: 0.75rem; background: var(--raised); font-size: 0.82rem }
.forecast h3 { color: var(--harm) }
.forecast.raging { border-color: var(--harm); background: #3d1418; box-shadow: 0 0 1.25rem #ff6b5a44 }
.forecast > * { margin: 0 }
.verdict { grid-column: 1 / -1; color: var(--safe); font-weight: 600 }
.verdict.harmful { color: #ff9c8f }

/* The countdown has a column of its own, beside its heading and above the verdict. */
.forecast:has(.countdown) { grid-template-columns: 1fr auto }
.countdown { grid-area: 1 / 2 / 3; align-self: center; font-size: 2.1rem; font-weight: 700; line-height: 1.1 }

/* In a narrow panel it goes under its heading, unless the window is too short or an upright phone's. */
@media (height > 20rem) and (width > 50rem), (height > 20rem) and (orientation: landscape) {
  @container (width < 20.5rem) {
    .forecast:has(.countdown) { grid-template-columns: none }
    .countdown { grid-area: auto; font-size: 2.6rem }
  }
}

.radio { grid-area: advice; display: flex; align-items: center; justify-content: center; gap: 0.75rem; min-height: 4.5rem; padding: 0 1rem; border-top: 1px solid var(--rule); font-size: 1.05rem; line-height: 1.25; container: radio / inline-size }
.radio svg { flex: none; color: var(--water); font-size: 1.3rem }
.radio p { margin: 0 }
.radio small { display: block; font-size: 0.8rem }

/* Its longest words have to fit, or the picture would change size as they come and go. */
@container radio (width < 19rem) {
  .radio svg { display: none }
  .radio p { font-size: 0.8rem; line-height: 1.2 }
}

.gauges { display: grid; grid-template-columns: repeat(auto-fit, minmax(10.75rem, 1fr)); gap: 0.5rem 1rem; margin: 0; padding: 0; list-style: none }
.vitals { grid-template-columns: 2fr 1fr }
.gauge { display: grid; grid-template-columns: 1fr auto; gap: 0.2rem 0.5rem; margin: 0 }
.gauge.dose { --fill: var(--harm) }
.gauge.air { --fill: var(--water) }
.gauge.repair { --fill: var(--work); color: var(--work) }
.gauge.done { --fill: var(--safe); color: var(--safe) }
.bar { grid-column: 1 / -1; height: 0.35rem; overflow: hidden; border-radius: 1rem; background: var(--rule) }
.bar div { height: 100%; background: var(--fill) }

/* The list of bursts. The countdown stays in sight while it's scrolled. */

aside > .forecast { position: sticky; top: 0; z-index: 1 }
aside > .forecast:not(.raging) { box-shadow: -0.75rem 0 var(--console), 0.75rem 0 var(--console) }

.storm { isolation: isolate; font-size: 0.82rem }
.storm table { width: 100%; table-layout: fixed; font-size: inherit }
.storm :is(th, td) { height: 2rem; padding: 0 0.3rem; border-color: var(--rule); line-height: 1.15; vertical-align: middle }
.storm :is(thead, th) { background: var(--console) }
.storm tbody tr { --row-background: var(--console) }
.storm tbody tr:has([aria-pressed="false"]:enabled):hover { --row-background: var(--raised) }
.storm th { height: 1.5rem; font-size: 0.72rem }
.storm th:first-child { width: 8.6rem }
.storm th:last-child { width: 4.6rem }
.storm .when b { display: inline-block; width: 1.25rem; border-radius: 0.3rem; background: var(--rule); line-height: 1.25rem; text-align: center }
.storm .when { font-size: inherit; white-space: nowrap }
.storm .when:disabled { color: inherit; opacity: 1 }
.storm .when.next b { background: var(--safe); color: var(--console) }
.storm .when[aria-pressed="true"] b { background: var(--picked); color: var(--console) }
.storm tbody tr:has([aria-pressed="true"]) { --row-background: #33214d }
.storm .sites { color: var(--work); font-size: 0.75rem }
.storm :is(.site, .change) { white-space: nowrap }
.storm :is(.site, .change):not(:last-child) { margin-right: 0.3rem }
.storm .change { color: var(--muted-foreground); font-size: 0.82rem }
.storm .gained { color: var(--chalk); font-weight: 700; text-decoration: none }
.storm .lost { color: var(--harm) }
.storm .cost { font-weight: 600 }
.storm .finish { margin: 0; padding: 0.4rem 0.3rem 0; color: var(--safe); font-weight: 600 }
.storm .harmful { color: #ff9c8f }
.storm .waiting, .storm tr:has(.over) td { color: var(--muted-foreground); font-weight: 400 }

/* In a narrow panel a burst's length goes under its start, to leave room for the names. */
@container (width < 20.5rem) {
  .storm td { height: 2.25rem }
  .storm th:first-child { width: 6.2rem }
  .storm .when b { float: left; margin: 0.3rem 0.3rem 0.3rem 0 }
  .storm .when .muted { display: block }
}

/* The mission log */

.log { display: grid; gap: 0.9rem }
.outcome { font-size: 1.6rem; font-weight: 700; line-height: 1.2 }
.log .forecast:not(.raging) h3 { color: var(--safe) }
.entries { display: grid; gap: 0.25rem; margin: 0; padding: 0; font-size: 0.82rem; list-style: none }
.entries li { display: flex; gap: 0.7rem; margin: 0 }
.entries time { color: var(--muted-foreground) }
.entries .exposed { color: #fff3b0; font-weight: 600; text-shadow: 0 0 0.6rem #ff8a3d }
.entries .later { opacity: 0.35 }

/* Missions and medals */

.medals { display: flex; flex-wrap: wrap; gap: 0.2rem 0.8rem; margin: 0; padding: 0; color: var(--muted-foreground); font-size: 0.8rem; list-style: none }
.medals li { display: flex; align-items: center; gap: 0.25rem; margin: 0 }
.medals .earned { color: var(--work) }
.medals .earned svg { fill: currentcolor }

dialog { width: 38rem; max-width: calc(100vw - 1.5rem); border: 1px solid var(--rule); background: var(--console) }

.missions { display: grid; gap: 0.5rem; margin: 0.75rem 0 0; padding: 0; list-style: none }
.missions > li { position: relative; display: flex; align-items: center; gap: 1rem; margin: 0; padding: 0.5rem; border: 1px solid var(--rule); border-radius: 0.75rem; background: var(--raised) }
.missions > li:is(:hover, :focus-within) { border-color: var(--water) }
.missions canvas { flex: none; width: 6rem; height: 6rem; border-radius: 0.5rem }
.missions p { margin: 0.1rem 0 0.4rem }
.missions button { font-size: 1.05rem; font-weight: 700 }

/* The whole card is the button's target. */
.missions button::after { position: absolute; inset: 0; content: "" }

/* Help */

.help dl:not(.shortcuts) dt { color: var(--water); font-size: 1rem; font-weight: 700 }

.legend { display: grid; gap: 0.35rem; margin: 0; padding: 0.9rem 0 0; border-top: 1px solid var(--rule); color: var(--muted-foreground); font-size: 0.8rem }
.legend li { display: flex; align-items: center; gap: 0.6rem; margin: 0 }
.legend li::before { flex: none; box-sizing: border-box; width: 1.2rem; height: 0.7rem; font-size: 1rem; font-weight: 700; line-height: 0.7rem; text-align: center; content: "" }
.legend :is(.mark-shelter, .mark-picked, .mark-gained, .mark-site)::before { width: 0.7rem; margin-inline: 0.25rem; border-radius: 1rem }
.legend .mark-flare::before { background: var(--harm) }
.legend .mark-shadow::before { outline: 1px solid #66739a; background: black }
.legend .mark-shelter::before { background: var(--safe) }
.legend .mark-picked::before { border: 2px solid var(--picked); border-radius: 0; rotate: 45deg }
.legend .mark-outline::before { border: 1px dashed var(--safe); border-radius: 1rem }
.legend .mark-band::before { border-block: 1px solid var(--safe); background: #5ff0c822 }
.legend .mark-gained::before { border: 2px solid var(--chalk) }
.legend .mark-lost::before { color: var(--harm); content: "✕" / "" }
.legend .mark-pushes::before { color: var(--chalk); content: "↔" / "" }
.legend .mark-flight::before { height: 0; border-top: 2px dashed var(--chalk) }
.legend .mark-landing::before { width: 0.7rem; height: 1rem; margin-inline: 0.25rem; background: linear-gradient(90deg, var(--chalk) 2px, var(--suit) 0); clip-path: polygon(0 0, 2px 0, 100% 30%, 2px 60%, 2px 100%, 0 100%) }
.legend .mark-route::before { height: 0.25rem; border-radius: 1rem; background: #eef3ff66 }
.legend .mark-site::before { border: 2px solid var(--work) }
.legend .mark-name::before { height: 0; border-top: 1px solid var(--work); rotate: -30deg }
.legend .mark-burn::before { height: 0.25rem; border-radius: 1rem; background: #fff3b0 }
.help .legend { margin-bottom: 1rem }

/* A small screen has room for little but the station. */
@media (max-width: 50rem), (max-height: 32rem) {
  .game { grid-template-columns: 18rem minmax(0, 1fr) }
  .game > header { display: flex; align-items: center; justify-content: space-between; padding: 0.5rem 0.75rem }
  .game > header nav { margin: 0 }
  .game > header nav span { position: absolute; width: 1px; overflow: hidden; clip-path: inset(50%) }
  h1 { margin: 0; font-size: 0.6rem }
  h1 span { font-size: 1rem }
  aside { gap: 0.6rem; padding: 0.5rem 0.75rem; scroll-padding-top: 6.5rem }
  aside > .forecast { top: -0.5rem }
  aside hgroup { order: 1 }
  .forecast { gap: 0.1rem 0.5rem; padding: 0.5rem 0.75rem }
  .countdown { font-size: 1.6rem }
  .gauges { row-gap: 0.4rem }
  .radio { min-height: 4rem; font-size: 0.85rem }
  .radio small { font-size: 0.7rem }
  .tools { gap: 0; padding: 0.25rem }
  .tools button { font-size: 0.66rem }
  .missions canvas { width: 4rem; height: 4rem }
}

/* The picture gives way before the panel does, which keeps room for a row under the countdown. */
@media (max-width: 50rem) and (orientation: portrait) {
  .game {
    grid-template:
      "title" auto
      "stage" minmax(0, min(100vw, 52dvh))
      "advice" auto
      "panel" minmax(8rem, 1fr)
      "tools" auto / minmax(0, 1fr);
  }

  .storm td { height: 2.5rem }
  .storm th { height: 1.2rem }
  aside { row-gap: 0.4rem }
  .tools button { font-size: 0.72rem }
}

/* In a short panel the countdown's card is slimmer, since the rest has to scroll under it. */
@media (max-height: 20rem), (max-width: 50rem) and (max-height: 40rem) and (orientation: portrait) {
  aside { padding-top: 0; scroll-padding-top: 3.5rem }
  aside > .forecast { top: 0; row-gap: 0; padding: 0.25rem 0.5rem; font-size: 0.75rem; line-height: 1.25 }
  aside > .forecast h3 { letter-spacing: 0.08em; line-height: inherit }
  .countdown { font-size: 1.25rem }
}
