.speech {
  position: relative;
  display: grid;
  align-content: center;
  min-height: 6.2rem;
  margin: 0 0.9rem;
  padding: 0.6rem 1rem;
  border-radius: 16px;
  background: #fffdf6;
  color: var(--ink);
  text-align: center;
  overflow-wrap: anywhere;
  scroll-margin-top: 2.5rem;
}

.speech::after {
  content: "";
  position: absolute;
  top: calc(100% - 1px);
  left: 52%;
  width: 22px;
  height: 22px;
  background: inherit;
  clip-path: polygon(0 0, 100% 0, 0 100%);
}

.headline { color: #9c2b20; font: 700 1.45rem/1.25 var(--font-heading) }
