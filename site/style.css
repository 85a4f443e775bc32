@import "stet/look";

@palette { color: #e9b45c; gray: warm }

:root { --font-size: 14px; --radius: 10px; color-scheme: dark; }
html, body { height: 100%; overflow: hidden; background: black; }
canvas { position: fixed; inset: 0; width: 100%; height: 100%; touch-action: none; cursor: grab; }

/* The words float over the field, and let the pointer through to it. */
main > header, .tally { position: fixed; top: 14px; margin: 0; pointer-events: none; text-shadow: 0 1px 6px black, 0 0 2px black; }
main > header { left: 20px; max-width: 17rem; border-radius: 12px; background: #000a; box-shadow: 0 0 24px 18px #000a; }
h1 { margin: 0; font: italic 400 1.6rem/1.3 Georgia, "Times New Roman", serif; color: #f6dfb2; }
main > header p { margin: 0; color: #c9c1b8; }

.tally { right: 20px; display: flex; gap: 20px; text-align: right; }
.tally dt { font-size: 0.75rem; color: #a9a199; }
.tally dd { margin: 0; font-size: 1.15rem; font-variant-numeric: tabular-nums; }
#stored { color: #f6d58c; }
#sent-back, #bites.over { color: #ff8f9c; }

/* A round's words keep their size as they change, since the view is fitted around them. */
main > header:has(.score) { width: 17rem; }
main > header:has(.score) p { min-height: 3lh; }
.score { position: static; margin-top: 4px; text-align: left; }

.controls {
  position: fixed; left: 50%; bottom: 10px; translate: -50%;
  display: flex; flex-wrap: wrap; justify-content: center; align-items: center; gap: 8px;
  width: max-content; max-width: calc(100% - 16px); padding: 6px 8px;
  border: 1px solid #ffffff18; border-radius: 14px; background: #14110fd0;
}
.controls input { width: 90px; }

.rounds li { justify-content: space-between; padding-block: 6px; }

.diagram { display: block; width: 100%; max-width: 320px; margin: 0 auto; }
.diagram path { fill: none; stroke-linecap: round; stroke-linejoin: round; }
.diagram .road { stroke: #3cb9c4; stroke-width: 7; }
.diagram .arrow { stroke: white; stroke-width: 3; }
.diagram text { fill: #f6dfb2; font-size: 14px; }

/* A phone needs its room for the field, whichever way up it's held. */
@media (max-width: 600px), (max-height: 440px) {
  main > header { top: 8px; left: 12px; font-size: 14px; line-height: 1.3; box-shadow: 0 0 10px 6px #000a; }
  h1 { font-size: 1.25rem; }
  .controls { bottom: 4px; gap: 4px; max-width: calc(100% - 8px); padding: 4px; }
  .controls > button:not(.icon) { min-width: 44px; padding-inline: 7px; }
  .controls input { width: 68px; }
  .tally { position: static; margin-top: 4px; text-align: left; }
}
