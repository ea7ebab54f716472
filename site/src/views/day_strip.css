.day-strip {
  position: relative;
  display: flex;
  height: var(--strip-height, 20px);
  overflow: hidden;
  border-radius: 3px;
  background: var(--track);
}

.piece {
  flex-basis: 0;
  min-width: 0;
  overflow: hidden;
  background: var(--use);
  color: #161310;
  font-size: 0.68rem;
  font-weight: 600;
  line-height: var(--strip-height, 20px);
  text-align: center;
  white-space: nowrap;
}

.piece.use-meeting {
  color: var(--card);
}

/* It's a band along the bottom, so that what the time is used for still shows. */
.protected-time {
  position: absolute;
  bottom: 0;
  height: 40%;
  background: var(--hatch);
}
