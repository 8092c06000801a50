/* It's unseen outside its animation, and so wherever motion is turned off. */
.flying {
  position: fixed;
  z-index: 10;
  opacity: 0;
  animation: fly 0.45s ease-in-out;
  pointer-events: none;
}

@keyframes fly {
  0%, 70% { opacity: 1 }
  100% { translate: var(--across) var(--down); scale: 0.45 0.15; opacity: 0 }
}
