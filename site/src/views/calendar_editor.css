.editor {
  --code-min-height: 12rem;
  --code-max-height: 52dvh;
  width: min(62rem, 94vw);
  max-width: none;
}

form {
  display: grid;
  grid-template-columns: minmax(0, 1fr);
  gap: 10px;
  max-width: none;
}

.mistake {
  min-height: 1.5em;
}
