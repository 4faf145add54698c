.close-up { --outline: 0.7 }
.digger { animation: dig 0.5s ease-in-out 12 alternate }

@keyframes dig {
  to { rotate: 12deg; translate: 4px 2px }
}
