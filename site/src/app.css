.kitchen {
  --hob-width: 168px;
  --lane-height: clamp(92px, 11vh, 130px);
  --name-width: 12px;
  --scale-width: 32px;
  display: grid;
  grid-template-columns: minmax(0, 1fr) 300px;
  align-items: start;
  gap: 0 14px;
  padding: 0 16px 24px;
}

/* A stroke can shorten the words under a lane. With no slack, that would scroll the page. */
.drawing { padding-bottom: 200px }

.top {
  grid-column: 1 / -1;
  position: sticky;
  top: 0;
  z-index: 2;
  display: flex;
  flex-wrap: wrap;
  align-items: center;
  gap: 8px 24px;
  padding: 10px 0;
  background: var(--kitchen);
}

h1 { display: flex; align-items: center; gap: 8px; margin: 0; font-size: 22px; color: var(--cream) }
h1 img { width: 30px }
.transport { display: flex; align-items: center; gap: 6px }
.tools { display: flex; flex-wrap: wrap; justify-content: end; align-items: center; gap: 2px; margin-left: auto }
.stove { display: grid; grid-template-columns: minmax(0, 1fr); gap: 8px }
.add-pan { border: 1px dashed var(--seam); border-radius: 14px; min-height: 44px }

aside { position: sticky; top: 52px; max-height: calc(100dvh - 56px); overflow-y: auto }

#inspector {
  padding: 12px 14px 14px;
  background: var(--stove);
  border: 1px solid #b9822f;
  border-radius: 14px;
}

/* The side panel sticks just below the toolbar, which so has to stay on one row. */
@media (max-width: 1120px) {
  .top { column-gap: 10px }
  h1 { font-size: 18px }
}

@media (max-width: 1000px) {
  .kitchen { grid-template-columns: minmax(0, 1fr); row-gap: 10px; padding-inline: 8px }
  .top, aside { position: static; max-height: none }
}

@media (max-width: 540px) {
  .transport { gap: 2px; font-size: 14px }
  .tools { flex-grow: 1; justify-content: space-between; gap: 0 }
}
