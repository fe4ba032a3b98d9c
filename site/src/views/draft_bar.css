.draft-bar {
  display: flex;
  flex-wrap: wrap;
  gap: 0.35rem;
}

.draft-bar > button { flex: 1 0 auto; padding-inline: 0.4rem }

.picker {
  display: flex;
  width: 100%;
  gap: 0.25rem;
}

select {
  flex: 1;
  min-width: 0;
  text-overflow: ellipsis;
}
