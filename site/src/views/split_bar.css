.split-bar {
  display: flex;
  gap: 2px;
  height: var(--bar-height, 4px);
  overflow: hidden;
  border-radius: 4px;
}

.split-bar span {
  background: var(--use);
  transition: flex-grow 0.4s;
}
