.cell {
  position: relative;
  display: flex;
  flex-direction: column;
  justify-content: center;
  align-items: stretch;
  padding: 0;
  scroll-margin: 70px 4px 4px 164px;
  gap: 2px;
  width: 100%;
  min-width: 100px;
  height: 100%;
  min-height: 58px;
  border-radius: 4px;
  font-size: 0.84rem;
  line-height: 1.25;
  text-align: center;

  &:hover { filter: brightness(0.96) }
  &.related { outline: 2px dashed var(--ink); outline-offset: 0 }
  &[aria-pressed="true"]::after {
    content: "✓";
    position: absolute;
    top: 0;
    left: 0;
    padding: 1px 4px 1px 5px;
    border-radius: 3px 0 6px;
    color: var(--sheet);
    background: var(--ink);
  }
  &[aria-pressed="true"], &[aria-current="true"], &:focus-visible { outline: 3px solid var(--ink); outline-offset: -1px; box-shadow: inset 0 0 0 3px var(--sheet) }
  > span > b { display: block }
  :global(svg) { width: 12px; height: 12px }
}

.flag { display: flex; justify-content: center; align-items: center; gap: 3px; padding-top: 3px; text-transform: uppercase; letter-spacing: 0.08em; font-size: 0.75rem }

.stub {
  flex: 1;
  display: grid;
  place-content: center;
  padding: 3px 2px;
  border: 1px solid var(--blue);
  border-radius: 4px;
  color: var(--blue);
  background: var(--sheet);

  > span { display: flex; justify-content: center; align-items: center; gap: 3px; font-weight: 600 }
  small { font-size: 0.78rem; color: inherit; text-wrap: balance }
  &.exclusive { color: #fff; background: var(--blue-fill); border-color: var(--blue-fill) }
}

.shade-clash .stub { padding-top: 0; border: 0; color: inherit; background: none }

.extra { padding: 1px; border-radius: 3px; font-size: 0.76rem }
.clear-count { align-self: center; padding: 0 6px; border-radius: 3px; color: var(--green); background: var(--green-tint); font-size: 0.76rem }
