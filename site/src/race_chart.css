.race { width: 100%; max-height: 14rem }

.round { stroke: #ffffff1c }
.round.close { stroke: #ffb02e30; stroke-width: 10 }
.round-number { fill: var(--chalk-faint); font-size: 11px; text-anchor: middle }
.quota { stroke: var(--brass); stroke-dasharray: 3 3 }

polyline { fill: none; stroke: var(--tint); stroke-width: 2.25; stroke-linejoin: round }
circle { fill: var(--tint); stroke: var(--tint); stroke-width: 1.5 }
.out polyline { opacity: 0.6 }
.out circle { fill: var(--baize-deep) }

.name {
  fill: var(--tint);
  font-size: 12px;
  font-weight: 600;
  paint-order: stroke;
  stroke: #174034;
  stroke-width: 3;
}
