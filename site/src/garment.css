.color-ivory { --cloth: #f0e8d6 }
.color-sand { --cloth: #dac7a5 }
.color-camel { --cloth: #c49a66 }
.color-saffron { --cloth: #dfa72f }
.color-rust { --cloth: #b4582f }
.color-bordeaux { --cloth: #7d2639 }
.color-blush { --cloth: #e9b9b2 }
.color-plum { --cloth: #674066 }
.color-sky { --cloth: #aec9e3 }
.color-navy { --cloth: #2f4168 }
.color-forest { --cloth: #356049 }
.color-sage { --cloth: #a8b79a }
.color-gray { --cloth: #93949a }
.color-black { --cloth: #2b2a2c }

.flat, .swatch { --seam: #2a211bb0 }
:is(.color-bordeaux, .color-plum, .color-navy, .color-forest, .color-black) { --seam: #ffffff80 }

.garment { flex: none; width: var(--garment-size, 2.75rem); height: var(--garment-size, 2.75rem) }
.flat { stroke-linecap: round; stroke-linejoin: round }
.outline { fill: var(--cloth); stroke: color-mix(in srgb, var(--foreground) 70%, var(--cloth)); stroke-width: 1 }
.seams { fill: none; stroke: var(--seam); stroke-width: .8 }

.swatch {
  display: inline-block;
  flex: none;
  width: var(--swatch-size, 2.25rem);
  height: var(--swatch-size, 2.25rem);
  border-radius: 2px;
  background: repeating-linear-gradient(135deg, #0002 0 1px, #0000 1px 4px) var(--cloth);
  box-shadow: inset 0 0 0 1px color-mix(in srgb, var(--foreground) 25%, transparent);
}
