.chart { padding: 0.8rem 1rem; }
h2 { font-size: 1.15rem; }
.chart :global([role=tabpanel]) { margin: 0; padding: 0.4rem 0 0; }
.tab-title { display: block; max-width: 11.5rem; overflow: hidden; text-overflow: ellipsis; white-space: nowrap; }

svg[role=img] { display: block; width: 100%; max-width: 36rem; height: auto; margin-inline: auto; }
text { fill: var(--muted-foreground); font-size: 11.5px; }
.grid { stroke: var(--rule); stroke-width: 0.6; }
.withheld { fill: var(--desk); }
.prediction { stroke: var(--muted-foreground); stroke-width: 1.3; }
.prediction.dashed { stroke: var(--loved); stroke-dasharray: 4 3; }

.dot { cursor: pointer; fill: var(--muted-foreground); fill-opacity: 0.35; }
.dot.strong { fill: var(--loved); fill-opacity: 0.75; }
.dot.numbered { fill: var(--brass); fill-opacity: 1; }
.dot.numbered circle { stroke: var(--sheet); }
.dot text { fill: #2b2110; font-weight: 700; }
.decoy { fill: var(--foreground); fill-opacity: 1; }
.dot:hover circle, .dot.shown circle { stroke: var(--foreground); stroke-width: 1.8; }

.key { display: flex; flex-wrap: wrap; justify-content: center; gap: 0 1rem; margin: 0.2rem 0 0; padding: 0; }
.key li { display: flex; align-items: center; gap: 0.35rem; margin: 0; color: var(--muted-foreground); font-size: 0.75rem; }
.key li::before { content: ""; width: 1.1rem; border-top: 2px solid; }
.key .dashed::before { border-top: 2px dashed var(--loved); }

.caption { margin-top: 0.5rem; font-size: 0.82rem; }
cite { font-size: 1.12em; }
