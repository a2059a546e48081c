.box {
  display: grid;
  grid-template-columns: minmax(0, 1fr) auto;
  align-content: center;
  box-sizing: border-box;
  height: 100%;
  padding-inline: 12px;
  border: 1px solid var(--input);
  border-radius: 5px;
  background: var(--card);
  color: var(--foreground);
  line-height: 1.25;
  overflow-wrap: anywhere;
  text-decoration: none;
  outline-offset: -3px;
}
.box.report { border-radius: 18px }
.box.bad { border-color: var(--bad); background: var(--bad-tint) }
.box.current, .box:hover { padding-inline: 10px; border-width: 3px }
.name { font-weight: 600 }
.days { grid-column: 1 / -1; color: var(--good) }
/* A run stays on one line, unless it's too long for any. */
.days > span { display: inline-block; text-wrap: balance }
.bad .days { color: var(--bad); font-weight: 600 }
.star { color: #e0a010 }
