.exposed-mark :global(svg) { display: inline; width: 1.1em; height: 1.1em; color: var(--warning); stroke-width: 2.5; vertical-align: -0.2em; }
