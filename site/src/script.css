.script {
  display: inline-block;
  height: var(--script-height, 3rem);
  max-width: 100%;
  overflow: visible;
  fill: none;
  stroke: currentColor;
  stroke-width: 9;
  stroke-linecap: round;
  stroke-linejoin: round;
  vertical-align: middle;
}

.faint { stroke: var(--faint-ink); }
.lit { stroke: var(--misread); }
.highlight { fill: var(--misread-wash); stroke: none; }
.ring { fill: var(--marigold); fill-opacity: 0.3; stroke: var(--marigold); stroke-width: 3; }
