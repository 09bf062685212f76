svg { display: block; width: 100% }

.cub { --fur: #b39a80 }
.grizzle { --fur: #757b90 }
.countess { --fur: #b9b7d4 }
.grandmother { --fur: #9c9598 }
.stranger { --fur: #b5714a }

.paws { fill: var(--fur) }

.star { animation: twinkle 3s ease-in-out infinite alternate }

.sheep { animation: graze 2.2s ease-in-out infinite alternate }

.delighted .sheep { animation: bolt 0.28s ease-out infinite alternate }

@keyframes twinkle { to { opacity: 0.25 } }

@keyframes graze { to { rotate: -5deg } }

@keyframes bolt {
  from { scale: -1 1; rotate: 8deg }
  to { scale: -1 1; rotate: -10deg; translate: 3px -9px }
}
