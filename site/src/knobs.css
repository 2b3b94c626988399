.slider { display: grid; grid-template-columns: 1fr auto; align-items: baseline; --metal: #b98a52 }
.knob-left_weight { --metal: var(--left) }
.knob-right_weight { --metal: var(--right) }
.knob-foot_curve { --metal: var(--birch) }
.knob-tail_weight { --metal: var(--bead) }

/* Each slider is a weight on a dowel, in the color of the part that it moves. */
.dowel {
  grid-column: 1 / -1;
  width: 100%;
  height: 1.75rem;
  min-height: 0;
  margin: 0;
  padding: 0;
  border-radius: 4px;
  appearance: none;
  background: linear-gradient(#e5c895, #a97b45) center / 100% 6px no-repeat;
  cursor: grab;
}

.dowel:disabled { opacity: 0.5; cursor: not-allowed }

.dowel::-webkit-slider-thumb {
  appearance: none;
  width: 16px;
  height: 24px;
  border: 2px solid #4b2e15;
  border-radius: 6px;
  background: var(--metal);
  box-shadow: none;
}

.dowel::-moz-range-thumb {
  width: 12px;
  height: 20px;
  border: 2px solid #4b2e15;
  border-radius: 6px;
  background: var(--metal);
  box-shadow: none;
}
