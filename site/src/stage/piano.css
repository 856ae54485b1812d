.string { stroke: #e9b77a; stroke-opacity: 0.1 }
.peg { fill: #b98a55; opacity: 0.45 }
.keybed { fill: #3a1f1a }
.keybed-edge { fill: #7a4a34 }
.felt { fill: #a12a3c }

.key rect { fill: #f6eedd; transition: fill 0.25s }
.key.black rect { fill: #1a1118 }
.key.down rect { fill: var(--player); transition: none }
.key.black.down rect { stroke: #1a1118; stroke-width: 2 }
.key-name rect { fill: var(--player) }
.key-name.black rect { stroke: #1a1118; stroke-width: 1 }
.key-name text { fill: var(--ink); font-size: 17px; font-weight: 700; text-anchor: middle }

/* On a phone that's on its side, the stage is drawn at less than half size. */
:global(.sideways) {
  .key-name { scale: 1.4 }
}
