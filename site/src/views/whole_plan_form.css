.whole-plan,
label,
.progress {
  display: flex;
  flex-direction: row;
  align-items: center;
  gap: 8px 12px;
}

.whole-plan {
  flex: 1 1 auto;
  flex-wrap: wrap;
  max-width: none;
}

label,
.progress {
  color: var(--muted-foreground);
  font-size: 0.875rem;
  font-weight: 400;
}

input {
  width: 4rem;
}

input:invalid {
  border-color: var(--scrap);
}

progress {
  width: 6rem;
}
