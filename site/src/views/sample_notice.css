.sample-notice {
  display: grid;
  gap: 4px;
  overflow-wrap: anywhere;
}
