.odometer {
  display: inline-flex;
  gap: 2px;
  padding: 3px;
  border-radius: 6px;
  background: #0b0e14;
  box-shadow: 0 0 0 1px #ffffff26;
  font: 600 1.15rem/1 var(--font-digits);
  direction: ltr;
  print-color-adjust: exact;
}

.odometer span {
  padding: 0.35em 0.22em;
  border-radius: 3px;
  background: linear-gradient(#12161e, #394150 45%, #394150 55%, #12161e);
  color: #f8fafc;
}

.plate {
  display: inline-block;
  padding: 0.1em 0.5em;
  border: 1px solid #00000040;
  border-radius: 4px;
  background: #fbe27a;
  color: #1a1a1a;
  font: 700 0.75rem/1.4 var(--font-digits);
  letter-spacing: 0.05em;
  text-transform: uppercase;
  white-space: nowrap;
}
