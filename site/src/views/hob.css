.tally {
  display: flex;
  justify-content: space-between;
  align-items: baseline;
  margin: 0;
  font-size: 11px;
  line-height: 1.2;
  text-align: center;
  color: var(--muted-foreground);
}

.tally b { display: block; font-size: 15px; font-variant-numeric: tabular-nums; color: var(--cream) }
