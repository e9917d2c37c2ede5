.trays {
  display: grid;
  grid-template-columns: repeat(7, minmax(0, 1fr));
  gap: .5rem;
  padding: .5rem;
  border-radius: 12px;
  background: linear-gradient(#8a5c36, #6f4626);
  box-shadow: inset 0 1px #fff4, 0 2px 4px #0003;
}

.tray {
  position: relative;
  display: flex;
  flex-direction: column;
  align-items: stretch;
  gap: 0;
  height: auto;
  padding: 0;
  overflow: hidden;
  border-radius: 6px;
  background: linear-gradient(#22140a, #46291a);
}

button.tray:hover { filter: brightness(1.2) }
button.tray:focus-visible { outline: 2px solid #fff; outline-offset: 1px }
.bag { --tray: #d9c49a }

/* The digit is kept off the plate, where it could be taken for the count. */
.tray .tray-key { position: absolute; top: .3rem; inset-inline-start: .3rem; box-shadow: 0 0 0 1px #fff8 }

.pile { position: relative; display: block; height: 3.4rem }

.pile i {
  position: absolute;
  inset-inline: 14%;
  height: 7px;
  border: 1px solid #0005;
  border-radius: 2px;
  background: #fbf6e9;
  animation: land .35s ease-in;
}

.pile i:nth-child(3n + 2) { background: #ecd9ae }
.pile i:nth-child(4n) { background: #d5e4ec }
@keyframes land { from { transform: translateY(-3.4rem) rotate(-14deg) } }

.plate {
  display: flex;
  justify-content: space-between;
  padding: .25rem .6rem;
  background: var(--tray);
  color: #fff;
  font-size: .9rem;
  font-weight: 600;
  white-space: nowrap;
}

.bag .plate { color: #33260f }

.contents { width: min(38rem, 100vw - 1.5rem) }
.contents header { display: flex; align-items: center; justify-content: space-between }
.contents h2 { margin: 0 }
ul { display: grid; gap: 1rem; margin: 0; padding: 0; list-style: none }
li { display: grid; grid-template-columns: 2fr 3fr; gap: 1rem; align-items: center }
li p { margin: 0 }
li strong { display: block }

@media (width < 54rem) {
  .trays { grid-template-columns: repeat(3, minmax(0, 1fr)) }
  .bag { grid-column: 1 / -1 }
  .bag .pile { display: none }
}
