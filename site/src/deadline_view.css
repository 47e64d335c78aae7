.deadline {
  display: flex;
  flex-wrap: wrap;
  align-items: center;
  justify-content: center;
  gap: .5rem;
  font-weight: 700;
  font-variant-numeric: tabular-nums;
}
.deadline > p { width: 100% }
.deadline button { height: auto; max-width: 100%; padding-block: .4rem; white-space: normal }
