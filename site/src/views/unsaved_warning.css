/* On a narrow screen the whole page scrolls, and a change may be made far down it. */
.unsaved {
  position: sticky;
  top: 0;
  z-index: 9;
  grid-area: 2 / 1 / auto / -1;
  flex-wrap: wrap;
  align-items: center;
  margin: 0;
  border-radius: 0;
  background: var(--red-tint);

  p { flex: 1 1 20rem; max-width: none }
}
