/* The list of My houses, and the link to one. */

/* Its three buttons stay in one row, even beside a scroll bar. */
.shelf {
  width: 39rem;
}

.shelf > .refusal {
  margin-bottom: 0.5rem;
}

.shelf > header {
  display: flex;
  flex-direction: row;
  align-items: baseline;
  justify-content: space-between;
}

.shelf .list {
  outline: none;
}

.shelf .list li {
  display: flex;
  align-items: center;
  gap: 0.25rem;
  margin: 0;
  padding: 0.25rem 0;
}

.shelf .list .plain {
  display: flex;
  flex: 1;
  justify-content: start;
  align-items: center;
  gap: 0.8rem;
  min-width: 0;
  padding: 0.3rem;
  text-align: start;
  white-space: normal;
  overflow-wrap: anywhere;
}

.shelf small {
  display: block;
}

.thumbnail {
  flex: none;
  width: 3.4rem;
  height: 3.4rem;
  border: 2px solid #6b534d;
  border-radius: 0.2rem;
}

.sending textarea {
  width: 100%;
  height: 7rem;
  field-sizing: fixed;
  font: 0.8rem monospace;
  word-break: break-all;
}
