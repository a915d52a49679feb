/* The figure keeps its height as rows fold away, so that the buttons below it stay still. */
.rows {
  align-content: center;
  background: var(--ruling);
  box-shadow: 1px 0 var(--squares), 0 1px var(--squares), inset 0 1px var(--squares);
  height: calc(var(--count) * var(--row));
  margin-right: 2.5rem;
}

.rows > div { --gutter: 0px; height: var(--row); position: relative; transition: height 0.4s, opacity 0.4s }
.rows > .gone { height: 0; opacity: 0; overflow: hidden; transition-delay: 0.5s }

.note { min-height: 1lh }

.gone::after {
  animation: strike 0.35s ease-out;
  border-top: 2px solid var(--red-pen);
  content: "";
  inset: 50% 0 auto;
  position: absolute;
}

@keyframes strike { from { right: 100% } }
