.specimen { filter: drop-shadow(0 0 5px currentColor) drop-shadow(0 0 18px currentColor); animation: kindle 1.6s ease-out }

@keyframes kindle {
  from { filter: grayscale(1) brightness(0.4) }
}
