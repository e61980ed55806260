.thread {
  fill: none;
  stroke: var(--bright);
  stroke-width: 7;
  stroke-linecap: round;
  stroke-dasharray: 1 15;
  animation: flow 600ms linear infinite;
}

@keyframes flow { to { stroke-dashoffset: -16 } }
