@import "stet/look";

@palette { color: #17506e; gray: warm }

:root {
  --font-heading: "Iowan Old Style", "Palatino Linotype", Palatino, Georgia, "Liberation Serif", serif;
  --radius: 8px;
  --paper: light-dark(#faf6ec, #12181d);
  --card: light-dark(#fff, #182129);
  --sidebar: light-dark(#fdfbf6, #0e1317);

  /* The colors of a paper sea chart, by day and by night. */
  --ink: light-dark(#1c3444, #d6e4ea);
  --sea: light-dark(#e9f3f3, #10242f);
  --shallows: light-dark(#c9e3e9, #183747);
  --land: light-dark(#eddcae, #47412e);
  --coast: light-dark(#8c7644, #8f8358);
  --rich: light-dark(#2a9470, #3fbf93);

  /* What's to be done with a string, on the chart and in the lists. */
  --due: light-dark(#b8480f, #ffa066);
  --haul: light-dark(#17506e, #8cc8ea);
  --move: light-dark(#a32a80, #f08fd3);
  --idle: light-dark(#66757c, #93a4ac);
}

.tone-due { --tone: var(--due); }
.tone-missed { --tone: var(--destructive); }
.tone-haul { --tone: var(--haul); }
.tone-move { --tone: var(--move); }
.tone-idle, .tone-logged { --tone: var(--idle); }

body, .shell { background: var(--paper); }
main.flow { max-width: 84rem; }
h1 { font-size: 2rem; letter-spacing: -0.01em; }
h2 { font: 600 1.3rem var(--font-heading); }

.shell > header { padding-inline: max(1rem, (100% - 84rem) / 2 + 2.5rem); }
.card { --background: var(--card); }

.tools { --gap: 0.1rem; flex-wrap: nowrap; }
.brand { font: 600 1.2rem var(--font-heading); }
.brand img { width: 2rem; height: 2rem; }

.chart-frame {
  container-type: inline-size;
  overflow: hidden;
  border: 1px solid var(--ink);
  outline: 1px solid color-mix(in srgb, var(--ink) 35%, transparent);
  outline-offset: 3px;
  border-radius: 2px;
  margin: 4px;
}

/* The chart stays in sight while the lists beside it scroll. */
.beside-chart { display: grid; grid-template-columns: minmax(0, 1fr); gap: 1.25rem; align-items: start; }
.after-form .chart-side { order: -1; }
.chart-side { display: grid; grid-template-columns: minmax(0, 1fr); gap: 0.6rem; }

@media screen and (width >= 60rem) {
  .beside-chart { grid-template-columns: minmax(0, calc((100dvh - 9rem) * 1.3)) minmax(26rem, 1fr); gap: 2rem; }
  .beside-chart.after-form { grid-template-columns: minmax(33rem, 1fr) minmax(0, 1.15fr); }
  .after-form .chart-side { order: 0; }
  .chart-side { position: sticky; top: 4.5rem; }
}

.tag {
  padding: 0.05rem 0.45rem;
  border-radius: 0.6rem;
  background: color-mix(in srgb, var(--tone) 11%, transparent);
  color: var(--tone);
  font-size: 0.8rem;
  font-weight: 600;
}

/* On a small chart the zoom buttons would hide strings or the compass, so they go below it. */
@container (width < 620px) {
  .chart-frame :has(> button[aria-label="Zoom in"]) { position: static; justify-content: end; padding: 0.25rem; }
}
