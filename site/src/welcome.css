.welcome hgroup { margin-block: 1rem 2.5rem; text-align: center }
.welcome hgroup p { margin-inline: auto; font-size: 1.1rem }

.welcome h1 {
  color: var(--primary-text);
  font-size: clamp(2.4rem, 7vw, 4rem);
  text-shadow: -0.14em 0.08em 0 #4a0b16;
}

.tableau { width: min(38rem, 100%); margin-inline: auto }

.how { display: grid; grid-template-columns: repeat(auto-fit, minmax(13rem, 1fr)); gap: 1rem 1.5rem }
.how div { display: block }
.how dt { color: var(--primary-text); font: 500 1.15rem/1.6 var(--font-heading) }
.how dd { margin: 0; color: var(--muted-foreground) }

/* On a phone, someone who has come to sign in shouldn't have to scroll. */
@media (max-width: 56rem) {
  .welcome aside { order: -1 }
}
