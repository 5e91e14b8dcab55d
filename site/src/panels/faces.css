header { display: flex; align-items: center; justify-content: space-between; margin-block: -5px }
h3 { width: 100%; margin: 0 0 2px; color: var(--mood); font-size: 12px }

.group { display: flex; flex-wrap: wrap }

.group button { width: 19px; height: 19px; min-height: 0; padding: 0; border-radius: 50%; color: var(--mood); transition: scale 0.1s }
.group button:hover { scale: 1.5 }
.group button :global(svg) { display: block; width: 100%; height: 100%; fill: color-mix(in oklab, var(--mood) 16%, transparent) }

.mood-fine button, .mood-not_joined button { --mood: light-dark(#999189, #857e77) }

@media (pointer: coarse) {
  .group button { width: 28px; height: 28px }
}
