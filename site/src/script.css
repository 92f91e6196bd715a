.script {
  display: inline-block;
  height: var(--script-height, 3rem);
  max-width: 100%;
  overflow: visible;
  fill: none;
  stroke: currentColor;
  stroke-width: 9;
  stroke-linecap: round;
  stroke-linejoin: round;
  vertical-align: middle;
}

.faint { stroke: var(--faint-ink); }
.lit { stroke: var(--misread); }
.highlight { fill: var(--misread-wash); stroke: none; }
.ring { fill: var(--marigold); fill-opacity: 0.3; stroke: var(--marigold); stroke-width: 3; }

.printed {
  margin: 0;
  padding-block: calc(var(--script-height) / 2 - 0.8em);
  font: 500 min(var(--script-height) * 0.5, 13vw) / 1.6 "Noto Sans Devanagari",
    "Nirmala UI", "Kohinoor Devanagari", Mangal, sans-serif;
  text-align: center;
}

/* A long name wraps between syllables, and a selection that's made by hand takes whole ones too. */
.printed .syllable { display: inline-block; -webkit-user-select: all; user-select: all; }
.printed .lit { border-radius: 0.1em; background: var(--misread-wash); color: var(--misread); }

@media (forced-colors: active) {
  .printed .lit { outline: 3px solid Highlight; outline-offset: -3px; }
}
