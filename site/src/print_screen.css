@media print {
  @page { size: landscape; margin: 0.25in }

  main { display: block; max-width: none; margin: 0; padding: 0 }
  main > header { display: none }
}
