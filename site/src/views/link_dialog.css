/* The link is for copying, not reading, and in this type the longest fits a phone. */
textarea {
  max-height: 62dvh;
  font: 0.625rem/1.25 ui-monospace, monospace;
  word-break: break-all;
  resize: none;
}
