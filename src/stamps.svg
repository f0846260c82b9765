<g id="anklebone" stroke="#141b57" stroke-width="3">
  <path d="M-30-16C-26-25-14-23-8-19C-2-16 4-18 9-21C20-27 33-21 33-9C33-4 29-2 29 2C29 5 33 8 31 14C28 24 16 24 9 20C3 17-3 17-9 20C-20 26-33 21-33 8C-33 0-33-9-30-16Z"/>
  <path d="M-22 6C-25-8-12-14-5-5C0 1 2 8 10 9C19 9 22 1 19-6M-16 11q5 2 9-1M6-9q4-4 9-4" fill="none"/>
</g>
<g id="bowl" stroke="#141b57" stroke-width="3">
  <path d="M-34-8H34C33 10 24 19 13 22V28H-13V22C-24 19-33 10-34-8Z"/>
  <path d="M-25 2l8 7 8-7 9 7 9-7 8 7 8-7" fill="none"/>
  <path d="M-14-15q-6-5 0-9t0-8M0-15q-6-5 0-9t0-8M14-15q-6-5 0-9t0-8" fill="none" stroke="#fcf0d4"/>
</g>
<g id="knot" fill="none" transform="rotate(45)">
  <path d="M-8-8V-24H-24V-8H24V-24H8V24H24V8H-24V24H-8Z" stroke="#141b57" stroke-width="12"/>
  <path d="M-8-8V-24H-24V-8H24V-24H8V24H24V8H-24V24H-8Z" stroke="#ffc414" stroke-width="6"/>
</g>
