header { display: flex; justify-content: space-between; align-items: baseline; }

label { display: flex; align-items: center; gap: 0.5rem; }
label input { width: calc(100% - 11rem); margin-inline-start: auto; }
label span { width: 5.8rem; text-align: end; font-weight: 400; font-variant-numeric: tabular-nums; }

p { min-height: 2lh; margin: 0; }
.buttons { display: grid; grid-template-columns: 1fr 1fr; gap: 0.5rem; }
