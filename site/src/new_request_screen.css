form.with-aside { max-width: none }
.page-choice { --gap: 0.6rem; --bar-height: 0.8rem; padding: 0.9rem 1.1rem }
.page-choice.ticked { border-color: var(--foreground) }
.page-choice label { align-items: center; font: 700 1.15rem var(--font-heading) }
.page-choice input { margin-block: 0 }
.sending { position: sticky; top: 5rem }
