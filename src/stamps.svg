<g id="anklebone" stroke="#141b57" stroke-width="3">
  <path d="M-30-16C-26-25-14-23-8-19C-2-16 4-18 9-21C20-27 33-21 33-9C33-4 29-2 29 2C29 5 33 8 31 14C28 24 16 24 9 20C3 17-3 17-9 20C-20 26-33 21-33 8C-33 0-33-9-30-16Z"/>
  <path d="M-22 6C-25-8-12-14-5-5C0 1 2 8 10 9C19 9 22 1 19-6M-16 11q5 2 9-1M6-9q4-4 9-4" fill="none"/>
</g>
<g id="bowl" stroke="#141b57" stroke-width="3">
  <path d="M-34-8H34C33 10 24 19 13 22V28H-13V22C-24 19-33 10-34-8Z"/>
  <path d="M-25 2l8 7 8-7 9 7 9-7 8 7 8-7" fill="none"/>
  <path d="M-14-15q-6-5 0-9t0-8M0-15q-6-5 0-9t0-8M14-15q-6-5 0-9t0-8" fill="none" stroke="#fcf0d4"/>
</g>
<g id="knot" fill="none" transform="rotate(45)">
  <path d="M-8-8V-24H-24V-8H24V-24H8V24H24V8H-24V24H-8Z" stroke="#141b57" stroke-width="12"/>
  <path d="M-8-8V-24H-24V-8H24V-24H8V24H24V8H-24V24H-8Z" stroke="#ffc414" stroke-width="6"/>
</g>
<g id="peak" stroke="#141b57" stroke-width="3">
  <path d="M-38 26L0-44L38 26Z" fill="#fcf0d4" stroke="none"/>
  <path d="M0-44L36 24H8L-3 4L5-12Z" fill="#ff5a0a" stroke="none" transform="translate(4 3)"/>
  <path d="M-38 26L0-44L38 26Z" fill="none"/>
  <path d="M0-44L5-12L-3 4L8 26M-11-23l6 5 8-7M-26 21l8-15M-17 21l9-17M-8 21l4-8" fill="none" stroke-width="2.6"/>
  <path d="M13 0h0M19 10h0M11 11h0M25 20h0M16 20h0" stroke-width="4"/>
</g>
<g id="cat" stroke="#141b57" stroke-width="3">
  <path d="M-34 20C-48-10-28-44 6-44C36-44 54-20 50 6C46 32 24 42 0 42C-16 42-28 34-34 20Z" fill="#ff5a0a" stroke="none" transform="translate(4 3)"/>
  <path d="M-34 20C-48-10-28-44 6-44C36-44 54-20 50 6C46 32 24 42 0 42C-16 42-28 34-34 20Z" fill="none"/>
  <path d="M-4-44l5 17 3-17M16-43l-2 19 10-17M35-32l-11 15 17-9M48-14l-17 8 19 0"/>
  <path d="M49 8C48 36 20 51-8 49C-20 48-30 46-30 39C-30 33-20 34-10 35C14 37 32 28 36 10" fill="#ffc414"/>
  <path d="M-12 35l-2 13M3 35l1 14M17 31l6 13M29 23l10 9" fill="none" stroke-width="4"/>
  <path d="M-49-4L-50-30L-31-18Q-22-21-13-18L5-30L5-4C9 14-6 26-22 26C-38 26-53 14-49-4Z" fill="#fcf0d4"/>
  <path d="M-41 0q6 6 12 0M-22 12v4q-4 5-8 1M-22 16q4 5 8 1M-40 11l-17-2M-40 15l-15 5M-4 11l17-2M-4 15l15 5M-22-18v8M-28-17l1 5M-16-17l-1 5" fill="none" stroke-width="2.2"/>
  <path d="M-15 0q6-7 13-1q-6 7-13 1Z" fill="#ffc414" stroke-width="2.2"/>
  <path d="M-8-3v5M-25 8h6l-3 4Z" stroke-width="2.4"/>
</g>
<g id="slipper" stroke="#141b57" stroke-width="3" transform="rotate(-18)">
  <path d="M-52 4C-52-6-30-8-6-6V20H-42C-50 20-52 14-52 4Z" fill="#86cdf2"/>
  <path d="M-12 20C-18 4-12-16 0-20C14-16 26-2 38-4C44-6 46-14 44-20C58-10 54 18 30 20Z" fill="#ff5a0a" stroke="none" transform="translate(4 3)"/>
  <path d="M-12 20C-18 4-12-16 0-20C14-16 26-2 38-4C44-6 46-14 44-20C58-10 54 18 30 20ZM-3 18C-8 6-4-9 6-16M12 9c-8-6 2-15 7-9s-2 13 8 12c6-1 8-5 5-8" fill="none"/>
  <path d="M-51 18H34Q34 28 24 28H-44Q-51 28-51 18Z" fill="#ffc414"/>
  <path d="M-42 23H26M-42 6H-22" stroke-dasharray="3 7" stroke-width="2.4"/>
  <circle cx="43" cy="-25" r="8" fill="#ffc414"/>
</g>
<g id="dumpling" stroke="#141b57" stroke-width="3">
  <path d="M-5-20C-10-12-24-8-24 6C-24 20 24 20 24 6C24-8 10-12 5-20Q0-24-5-20Z" fill="#fcf0d4"/>
  <path d="M-4-15Q-14-4-14 6M-1-14Q-5-2-4 8M2-14Q6-3 6 7M5-15Q15-5 15 4" fill="none" stroke-width="2"/>
</g>
<g id="dumplings" stroke="#141b57" stroke-width="3">
  <ellipse cx="4" cy="21" rx="53" ry="24" fill="#ff5a0a" stroke="none"/>
  <ellipse cy="18" rx="53" ry="24" fill="none"/>
  <use href="#dumpling" y="-14"/><use href="#dumpling" x="-24" y="11"/><use href="#dumpling" x="24" y="11"/>
  <path d="M-28-20q-6-5 0-10t0-10M28-20q6-5 0-10t0-10" fill="none" stroke-width="2.4"/>
</g>
<g id="wool" stroke="#141b57" stroke-width="3" fill="none">
  <path d="M-42-38L40 36M38-44L-36 40" stroke-width="4"/>
  <circle r="35" fill="#fcf0d4" stroke="none"/><circle cx="4" cy="3" r="35" fill="#ff5a0a" stroke="none"/>
  <circle r="35"/>
  <path d="M-30-18Q0-14 24 25M-22-27Q10-20 30 17M-11-33Q20-22 34 6M-34-6Q-26-6-20-4M-16-13Q-28 4-27 22M-7-8Q-20 10-18 30M2-2Q-10 14-8 34M10 6Q2 20 3 35M20 29C30 50 8 56-2 48S-22 46-18 54" stroke-width="2.4"/>
  <path d="M-42-38h0M38-44h0" stroke-width="11"/>
</g>
<g id="hand" stroke="#141b57" stroke-width="3">
  <path d="M-62-13C-56-19-48-18-42-15H-22C-15-15-15-5-22-5H-34C-28-4-28 4-35 4C-29 5-30 12-37 12C-33 14-35 19-41 19H-52C-57 19-60 16-62 14Z" transform="translate(0 10)" fill="#fcf0d4"/>
  <path d="M-34 5H-42M-35 14H-44M-37 22H-45M-54 6q4 6 12 4" fill="none" stroke-width="2.2"/>
  <path d="M-76-9H-60V29H-76Z"/>
  <path d="M-68-1h0M-68 10h0M-68 21h0" stroke-width="5"/>
</g>
<path id="arrow" d="M-9-12L13 0L-9 12L-4 0Z" stroke="#141b57" stroke-width="2.6"/>
<path id="gate" d="M-21-25Q0-9 21-25M-21 25Q0 9 21 25" fill="none" stroke="#fcf0d4" stroke-width="5"/>
