<style>
  @page { size: landscape; margin: 10mm }
  * { box-sizing: border-box; print-color-adjust: exact; -webkit-print-color-adjust: exact }
  body { font: 10pt/1.2 Helvetica, Arial, sans-serif; color: #111; background: #fff }
  @media screen { body { max-width: 280mm; margin: 8mm auto } section { margin-bottom: 14mm } }
  @media print { body { margin: 0 } }
  section + section { break-before: page }
  h1 { font-size: 20pt; margin: 0 0 2mm }
  h1 small { font-size: 12pt; font-weight: normal; margin-left: 3mm }
  p { margin: 2mm 0 }
  footer { font-size: 8pt; color: #555; margin-top: 2mm }
  table { border-collapse: collapse }
  tr { break-inside: avoid }
  th, td { border: 1px solid #555; padding: 1mm 1.5mm; overflow-wrap: break-word }

  .chart { width: 100%; table-layout: fixed }
  .chart th { background: #263238; color: #fff; border-color: #90a4ae }
  .chart td { vertical-align: top; font-size: 9pt }
  .chart .first b { font-size: 13pt }
  .chart .fallback { font-size: 8pt; margin-top: 0.5mm }
  .chart .empty { color: #666; text-align: center; vertical-align: middle }

  .tag { display: inline-block; vertical-align: top; width: 84mm; min-height: 40mm; padding: 2mm;
    border: 1px dashed #555; break-inside: avoid }
  .tag .name { font-size: 13pt; padding: 2mm }
  .tag .name b { font-size: 28pt }
  .tag table { width: 100%; margin-top: 1mm; font-size: 9pt }
  .tag th, .tag td { border: 0; padding: 0.5mm 1mm; text-align: left }
  .tag p { margin: 1mm; font-size: 8pt }
  .tag .edition { font-size: 7pt; color: #555 }

  h2 { font-size: 12pt; margin: 5mm 0 2mm; break-after: avoid }
  .list th { background: #eceff1; text-align: left }
  .list th, .list td { border-color: #b0bec5; padding: 0.7mm 3mm }

  .tint0 { background: #d6eaf8 }
  .tint1 { background: #fde8c8 }
  .tint2 { background: #d8f0d3 }
  .tint3 { background: #f6d9e6 }
  .tint4 { background: #fbf5bd }
  .tint5 { background: #e2dcf5 }
  .tint6 { background: #cdf0ec }
  .tint7 { background: #e8ddd0 }
</style>
