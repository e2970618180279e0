.contour { fill-rule: evenodd; stroke: #dcecff; stroke-opacity: 0.17; stroke-width: 0.8; }
.contour.major { stroke-opacity: 0.4; stroke-width: 1.1; }
.frost-line { fill: none; stroke: #bfe6ff; stroke-width: 1.8; stroke-dasharray: 7 4; }

.drain {
  fill: none;
  stroke: #e3f3ff;
  stroke-opacity: 0.35;
  stroke-width: 1.6;
  stroke-linecap: round;
  stroke-dasharray: 9 31;
  animation: drain 1.8s linear infinite var(--motion);
}
@keyframes drain { to { stroke-dashoffset: -40; } }
