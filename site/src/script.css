.script {
  display: inline-block;
  height: var(--script-height, 3rem);
  max-width: 100%;
  overflow: visible;
  fill: none;
  stroke: currentColor;
  stroke-width: 9;
  stroke-linecap: round;
  stroke-linejoin: round;
  vertical-align: middle;
}

.faint { stroke: var(--faint-ink); }
.lit { stroke: var(--misread); }
.highlight { fill: var(--misread-wash); stroke: none; }
.ring { fill: var(--marigold); fill-opacity: 0.3; stroke: var(--marigold); stroke-width: 3; }

.printed {
  margin: 0;
  font: 500 min(var(--script-height) * 0.5, 13vw) / var(--script-height) "Noto Sans Devanagari",
    "Nirmala UI", "Kohinoor Devanagari", Mangal, sans-serif;
  text-align: center;
  overflow-wrap: anywhere;
}

/* A selection that's made by hand takes whole syllables too. */
.printed .syllable { -webkit-user-select: all; user-select: all; }
.printed .lit { border-radius: 0.1em; background: var(--misread-wash); color: var(--misread); }
