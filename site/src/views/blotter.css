.blotter {
  container-type: inline-size;
  margin: 0;
  padding: 1.1rem 1.1rem .7rem;
  overflow: hidden;
  border-radius: 12px;
  background: radial-gradient(120% 120% at 30% 0, #2f6152, #1a3b33);
  box-shadow: inset 0 0 0 1px #0003, inset 0 2px 14px #0005;
}

.letter {
  position: relative;
  max-width: clamp(24rem, 56vh, 42rem);
  margin: 0 auto;
  rotate: -1deg;
  animation: arrive .35s cubic-bezier(.2, .8, .3, 1);
}

@keyframes arrive { from { translate: -45% -6%; rotate: -9deg; opacity: 0 } }

.rubber-stamp {
  position: absolute;
  right: 4%;
  bottom: 6%;
  margin: 0;
  padding: .25em .55em .15em;
  border: .18em double;
  border-radius: .3em;
  color: var(--tray);
  font: 800 4.2cqw/1 var(--font-mono);
  letter-spacing: .08em;
  text-align: center;
  text-transform: uppercase;
  rotate: -9deg;
  animation: thump .22s ease-in backwards;
}

.rubber-stamp small { display: block; color: inherit; font-size: .5em }
@keyframes thump { from { scale: 2.2; opacity: 0 } }

.forwarding-label {
  position: absolute;
  top: 24%;
  left: 5%;
  margin: 0;
  padding: .3em .7em;
  background: #ffdf5e;
  box-shadow: 0 1px 2px #0005;
  color: #2c2508;
  font: 700 2.9cqw/1.2 var(--font-mono);
  rotate: -2deg;
  animation: thump .22s ease-in backwards;
}

.forwarding-label small { color: inherit; font-size: 1em; font-weight: 400 }

figcaption {
  display: flex;
  flex-wrap: wrap;
  gap: 0 .7em;
  align-items: baseline;
  justify-content: center;
  margin-top: .9rem;
  color: #b5d2c6;
  font-size: .8rem;
}

samp {
  padding: 0;
  background: none;
  color: #fff3cf;
  font: clamp(.7rem, 2.4cqw, .85rem)/1.5 var(--font-mono);
  text-align: center;
  text-wrap: balance;
  overflow-wrap: anywhere;
}
