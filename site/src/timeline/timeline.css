.scroller { overflow: auto hidden; container-type: inline-size; overscroll-behavior-x: contain }
.canvas { position: relative; padding-right: var(--inset); user-select: none }

.playhead-track { position: absolute; inset: 1.3rem var(--inset) 0.85rem var(--gutter); z-index: 4; pointer-events: none }
.canvas:has(:global(.zones)) .playhead-track { top: 2.3rem }
#playhead { position: absolute; inset-block: 0; width: 2px; margin-left: -1px; background: var(--playhead); box-shadow: 0 0 0 1px #ffffff55 }

/* The slider overhangs the tracks by half a thumb, so that the thumb's middle is on the playhead. */
.scrub-bar { margin-right: calc(-1 * var(--inset)); padding: 0 calc(var(--inset) - 10px) 0 calc(var(--gutter) - 10px); background: var(--panel) }
input {
  position: relative;
  z-index: 4;
  display: block;
  width: 100%;
  height: 1.7rem;
  min-height: 0;
  margin: 0;
  padding: 0;
  background: linear-gradient(#ffffff38 0 0) center / calc(100% - 20px) 3px no-repeat;
  appearance: none;
  cursor: ew-resize;
}
input::-webkit-slider-thumb { appearance: none; width: 20px; height: 20px; border: 4px solid white; border-radius: 50%; background: var(--primary) }
input::-moz-range-thumb { box-sizing: border-box; width: 20px; height: 20px; border: 4px solid white; border-radius: 50%; background: var(--primary) }

.controls { display: flex; align-items: center; gap: 0.1rem }
.play { width: 5.6rem; margin-right: 0.3rem }
