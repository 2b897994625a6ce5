.frame { display: contents }

/* This overrides the place that the widget sets, and only gives way to a window that has shrunk. */
.held > :global(.floating-panel) {
  left: max(min(var(--held-left), 100vw - var(--held-width)), 0px) !important;
  top: max(min(var(--held-top), 100dvh - var(--held-height)), 0px) !important;
  max-height: min(var(--held-height), 100dvh) !important;
}
