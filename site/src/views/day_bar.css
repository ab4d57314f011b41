.day-bar { width: 100%; max-width: 46rem; margin-inline: auto }
.caption { display: flex; flex: 1 1 18rem; align-items: baseline; gap: 0.75rem; min-width: 0; margin: 0 }
time { font-weight: 600; font-variant-numeric: tabular-nums; white-space: nowrap }

q {
  overflow: hidden;
  padding-right: 0.2em;
  font: italic 1.35rem/1.4 var(--font-heading);
  text-overflow: ellipsis;
  white-space: nowrap;
}

.sky {
  position: relative;
  height: 1.75rem;
  margin-top: 0.75rem;
  border-radius: 8px;
  background: linear-gradient(
    90deg,
    #1b2044, #2b3166 19%, #e08a62 28%, #7db4d8 38%, #6aaede 58%, #dfa35c 72%, #a9506a 80%, #2b3166 88%, #1b2044
  );
}

/* The marks are inset by half of the thumb, so that they line up with it. */
svg { position: absolute; left: 5px; width: calc(100% - 10px); height: 100% }
rect { fill: #fff6e0; stroke: #0006; stroke-width: 1.5 }

input {
  position: absolute;
  inset: 0;
  width: 100%;
  height: 100%;
  margin: 0;
  appearance: none;
  background: none;
  cursor: ew-resize;
}

input::-webkit-slider-runnable-track { height: 100%; background: none }
input::-moz-range-track { background: none }

input::-webkit-slider-thumb {
  width: 10px;
  height: 2.25rem;
  margin-top: -0.25rem;
  appearance: none;
  border: 2px solid white;
  border-radius: 5px;
  background: var(--primary);
  box-shadow: 0 1px 4px #0008;
}

input::-moz-range-thumb {
  width: 6px;
  height: 2rem;
  border: 2px solid white;
  border-radius: 5px;
  background: var(--primary);
}

.hours { display: flex; justify-content: space-between; margin-top: 0.4rem; font-size: 0.75rem; opacity: 0.75 }
