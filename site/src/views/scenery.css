.scenery { display: block; width: 100%; height: auto }
.limb { fill: none; stroke: #d9a273; stroke-linecap: round; stroke-width: 6 }
.kit { fill: var(--side) }
