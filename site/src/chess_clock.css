.clock { display: grid; grid-template-columns: repeat(2, minmax(0, 1fr)); gap: .75rem; margin-top: 1rem; padding: .75rem; border-radius: 1.25rem; background: var(--clock-case); print-color-adjust: exact }

.face { position: relative; display: grid; justify-items: center; grid-template-rows: 1fr; gap: .25rem; padding: 1.1rem .75rem; border-radius: .75rem; background: var(--clock-face); color: #f3efe9; text-align: center; transition: background-color .3s, color .3s }
.face.running { background: var(--side); color: var(--on-side) }

/* The button on top of the case. */
.face::before { content: ""; position: absolute; bottom: calc(100% + .75rem); left: 32%; width: 36%; height: .3rem; border-radius: .4rem .4rem 0 0; background: var(--side); transition: height .3s }
.face.running::before { height: 1rem }

.name { max-width: 100%; align-self: center; font-weight: 600; line-height: 1.25; overflow-wrap: anywhere }
.count { font-size: 4.25rem; font-weight: 700; font-variant-numeric: tabular-nums; letter-spacing: -.03em; line-height: 1 }
.unit { font-size: .85rem }
.state { margin-top: .4rem; padding: .1rem .6rem; border: 1px solid; border-radius: 1rem; font-size: .68rem; font-weight: 650; letter-spacing: .06em; text-transform: uppercase; opacity: .65 }
.running .state { opacity: 1 }
