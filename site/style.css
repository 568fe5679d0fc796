@import "stet/look";

@palette { color: #4a48b8 }

:root {
  --font-size: 15px;
  --font-heading: "Iowan Old Style", Charter, Georgia, "Liberation Serif", serif;

  /* The timeline's labels have a gutter, and are inset from the edge of its card. */
  --gutter: 5.6rem;
  --inset: 0.9rem;

  --paper: light-dark(#f5f3ee, #0d0e18);
  --card: light-dark(#fff, #171826);
  --background: var(--card);
  --panel: #1b1f3e;
  --sky-night: #262c5c;
  --playhead: light-dark(#181b36, #f1f2fb);
  --sky-day: #bfe1f6;
  --dawn: #f6bd8e;
  --duty: #5d6880;
  --flight: #39435a;
  --picked-flight: #125fa6;
  --ride: light-dark(#b3bac8, #7d879c);
  --body-night: light-dark(#dcdcf3, #2a2c52);
  --alarm: light-dark(#c62f41, #d8394d);
  --sleep: light-dark(#4a48b8, #6562dc);
  --nap: #a9a5f0;
  --daylight: #f8c93f;
  --glasses: light-dark(#2b2623, #75655a);
  --bunk: #6fdc9b;
  --seat: #e3f7ea;
  --earlier: light-dark(#1c86d1, #58b2f2);
  --later: light-dark(#e0701a, #f59a4e);
  --clock-change: light-dark(#a85d00, #f8c93f);
  --plan-home: light-dark(#0b7a70, #4fd1c0);
  --plan-adapt: light-dark(#a8388f, #f08ad8);
}

html { background: var(--paper) }
body { background: none; font-variant-numeric: tabular-nums }
h2, h3 { font-family: var(--font-heading) }

/* These hold the names of places, which can be one long word. */
h2, h3, p { overflow-wrap: anywhere }

[data-strategy="home"] { --plan: var(--plan-home) }
[data-strategy="adapt"] { --plan: var(--plan-adapt) }

[data-kind="sleep"] { --clip: var(--sleep); --on-clip: white }
[data-kind="nap"] { --clip: var(--nap); --on-clip: #211f5e }
[data-kind="daylight"] { --clip: var(--daylight); --on-clip: #4d3900 }
[data-kind="glasses"] { --clip: var(--glasses); --on-clip: white }
[data-kind="bunk"] { --clip: var(--bunk); --on-clip: #0c3d22 }
[data-kind="seat"] { --clip: repeating-linear-gradient(90deg, var(--seat) 0 3px, #a9e6c1 3px 5px); --on-clip: #0c3d22 }

[data-effect="earlier"] { --effect: var(--earlier) }
[data-effect="later"] { --effect: var(--later) }
[data-effect="held"] { --effect: repeating-linear-gradient(90deg, var(--input) 0 2px, transparent 2px 4px) }

/* A kind of clip in miniature, for buttons and the key. */
.swatch {
  display: inline-grid;
  flex: none;
  place-items: center;
  width: 1.2rem;
  height: 1.2rem;
  border-radius: 0.3rem;
  background: var(--clip);
  color: var(--on-clip);
}
.swatch svg { width: 0.8rem; height: 0.8rem }

.panel { padding: 1rem 1.1rem; border: 1px solid var(--border); border-radius: 0.9rem; background: var(--card) }

@media (width < 46rem) {
  :root { --gutter: 4.3rem; --inset: 0.7rem }
}
