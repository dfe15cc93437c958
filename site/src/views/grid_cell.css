.cell {
  display: flex;
  flex-direction: column;
  justify-content: center;
  gap: 2px;
  width: 100%;
  min-width: 100px;
  height: 100%;
  min-height: 58px;
  border-radius: 4px;
  font-size: 0.84rem;
  line-height: 1.25;
  text-align: center;

  > span > b { display: block }
  :global(svg) { width: 12px; height: 12px }
}

.flag { display: flex; justify-content: center; align-items: center; gap: 3px; padding-top: 3px; text-transform: uppercase; letter-spacing: 0.08em; font-size: 0.75rem }

.stub {
  flex: 1;
  display: grid;
  place-content: center;
  padding: 3px 2px;
  border: 1px solid var(--blue);
  border-radius: 4px;
  color: var(--blue);
  background: var(--sheet);

  > span { display: flex; justify-content: center; align-items: center; gap: 3px; font-weight: 600 }
  small { font-size: 0.78rem; color: inherit }
  &.exclusive { color: #fff; background: var(--blue-fill); border-color: var(--blue-fill) }
}

.shade-clash .stub { padding-top: 0; border: 0; color: inherit; background: none }
