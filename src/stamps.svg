<g id="anklebone" stroke="#141b57" stroke-width="3">
  <path d="M-30-16C-26-25-14-23-8-19C-2-16 4-18 9-21C20-27 33-21 33-9C33-4 29-2 29 2C29 5 33 8 31 14C28 24 16 24 9 20C3 17-3 17-9 20C-20 26-33 21-33 8C-33 0-33-9-30-16Z"/>
  <path d="M-22 6C-25-8-12-14-5-5C0 1 2 8 10 9C19 9 22 1 19-6M-16 11q5 2 9-1M6-9q4-4 9-4" fill="none"/>
</g>
<g id="bowl" stroke="#141b57" stroke-width="3">
  <path d="M-34-8H34C33 10 24 19 13 22V28H-13V22C-24 19-33 10-34-8Z"/>
  <path d="M-25 2l8 7 8-7 9 7 9-7 8 7 8-7" fill="none"/>
  <path d="M-14-15q-6-5 0-9t0-8M0-15q-6-5 0-9t0-8M14-15q-6-5 0-9t0-8" fill="none" stroke="#fcf0d4"/>
</g>
<g id="knot" fill="none" transform="rotate(45)">
  <path d="M-8-8V-24H-24V-8H24V-24H8V24H24V8H-24V24H-8Z" stroke="#141b57" stroke-width="12"/>
  <path d="M-8-8V-24H-24V-8H24V-24H8V24H24V8H-24V24H-8Z" stroke="#ffc414" stroke-width="6"/>
</g>
<g id="peak" stroke="#141b57" stroke-width="3">
  <path d="M-38 26L0-44L38 26Z" fill="#fcf0d4" stroke="none"/>
  <path d="M0-44L36 24H8L-3 4L5-12Z" fill="#ff5a0a" stroke="none" transform="translate(4 3)"/>
  <path d="M-38 26L0-44L38 26Z" fill="none"/>
  <path d="M0-44L5-12L-3 4L8 26M-11-23l6 5 8-7M-26 21l8-15M-17 21l9-17M-8 21l4-8" fill="none" stroke-width="2.6"/>
  <path d="M13 0h0M19 10h0M11 11h0M25 20h0M16 20h0" stroke-width="4"/>
</g>
<g id="cat" stroke="#141b57" stroke-width="3">
  <path d="M-34 20C-48-10-28-44 6-44C36-44 54-20 50 6C46 32 24 42 0 42C-16 42-28 34-34 20Z" fill="#ff5a0a" stroke="none" transform="translate(4 3)"/>
  <path d="M-34 20C-48-10-28-44 6-44C36-44 54-20 50 6C46 32 24 42 0 42C-16 42-28 34-34 20Z" fill="none"/>
  <path d="M-4-44l5 17 3-17M16-43l-2 19 10-17M35-32l-11 15 17-9M48-14l-17 8 19 0"/>
  <path d="M49 8C48 36 20 51-8 49C-20 48-30 46-30 39C-30 33-20 34-10 35C14 37 32 28 36 10" fill="#ffc414"/>
  <path d="M-12 35l-2 13M3 35l1 14M17 31l6 13M29 23l10 9" fill="none" stroke-width="4"/>
  <path d="M-49-4L-50-30L-31-18Q-22-21-13-18L5-30L5-4C9 14-6 26-22 26C-38 26-53 14-49-4Z" fill="#fcf0d4"/>
  <path d="M-41 0q6 6 12 0M-22 12v4q-4 5-8 1M-22 16q4 5 8 1M-40 11l-17-2M-40 15l-15 5M-4 11l17-2M-4 15l15 5M-22-18v8M-28-17l1 5M-16-17l-1 5" fill="none" stroke-width="2.2"/>
  <path d="M-15 0q6-7 13-1q-6 7-13 1Z" fill="#ffc414" stroke-width="2.2"/>
  <path d="M-8-3v5M-25 8h6l-3 4Z" stroke-width="2.4"/>
</g>
<g id="slipper" stroke="#141b57" stroke-width="3" transform="rotate(-18)">
  <path d="M-52 4C-52-6-30-8-6-6V20H-42C-50 20-52 14-52 4Z" fill="#86cdf2"/>
  <path d="M-12 20C-18 4-12-16 0-20C14-16 26-2 38-4C44-6 46-14 44-20C58-10 54 18 30 20Z" fill="#ff5a0a" stroke="none" transform="translate(4 3)"/>
  <path d="M-12 20C-18 4-12-16 0-20C14-16 26-2 38-4C44-6 46-14 44-20C58-10 54 18 30 20ZM-3 18C-8 6-4-9 6-16M12 9c-8-6 2-15 7-9s-2 13 8 12c6-1 8-5 5-8" fill="none"/>
  <path d="M-51 18H34Q34 28 24 28H-44Q-51 28-51 18Z" fill="#ffc414"/>
  <path d="M-42 23H26M-42 6H-22" stroke-dasharray="3 7" stroke-width="2.4"/>
  <circle cx="43" cy="-25" r="8" fill="#ffc414"/>
</g>
<g id="dumpling" stroke="#141b57" stroke-width="3">
  <path d="M-5-20C-10-12-24-8-24 6C-24 20 24 20 24 6C24-8 10-12 5-20Q0-24-5-20Z" fill="#fcf0d4"/>
  <path d="M-4-15Q-14-4-14 6M-1-14Q-5-2-4 8M2-14Q6-3 6 7M5-15Q15-5 15 4" fill="none" stroke-width="2"/>
</g>
<g id="dumplings" stroke="#141b57" stroke-width="3">
  <ellipse cx="4" cy="21" rx="53" ry="24" fill="#ff5a0a" stroke="none"/>
  <ellipse cy="18" rx="53" ry="24" fill="none"/>
  <use href="#dumpling" y="-14"/><use href="#dumpling" x="-24" y="11"/><use href="#dumpling" x="24" y="11"/>
  <path d="M-28-20q-6-5 0-10t0-10M28-20q6-5 0-10t0-10" fill="none" stroke-width="2.4"/>
</g>
<g id="wool" stroke="#141b57" stroke-width="3" fill="none">
  <path d="M-42-38L40 36M38-44L-36 40" stroke-width="4"/>
  <circle r="35" fill="#fcf0d4" stroke="none"/><circle cx="4" cy="3" r="35" fill="#ff5a0a" stroke="none"/>
  <circle r="35"/>
  <path d="M-30-18Q0-14 24 25M-22-27Q10-20 30 17M-11-33Q20-22 34 6M-34-6Q-26-6-20-4M-16-13Q-28 4-27 22M-7-8Q-20 10-18 30M2-2Q-10 14-8 34M10 6Q2 20 3 35M20 29C30 50 8 56-2 48S-22 46-18 54" stroke-width="2.4"/>
  <path d="M-42-38h0M38-44h0" stroke-width="11"/>
</g>
<g id="hand" stroke="#141b57" stroke-width="3">
  <path d="M-62-13C-56-19-48-18-42-15H-22C-15-15-15-5-22-5H-34C-28-4-28 4-35 4C-29 5-30 12-37 12C-33 14-35 19-41 19H-52C-57 19-60 16-62 14Z" transform="translate(0 10)" fill="#fcf0d4"/>
  <path d="M-34 5H-42M-35 14H-44M-37 22H-45M-54 6q4 6 12 4" fill="none" stroke-width="2.2"/>
  <path d="M-76-9H-60V29H-76Z"/>
  <path d="M-68-1h0M-68 10h0M-68 21h0" stroke-width="5"/>
</g>
<path id="arrow" d="M-9-12L13 0L-9 12L-4 0Z" stroke="#141b57" stroke-width="2.6"/>
<path id="gate" d="M-21-25Q0-9 21-25M-21 25Q0 9 21 25" fill="none" stroke="#fcf0d4" stroke-width="5"/>
<g id="horse">
  <path d="M-28-12C-18-17-8-9 5-13C11-24 19-34 29-37L30-46L36-37C42-32 47-24 52-18C53-13 48-10 44-12C40-15 36-16 33-19C30-12 30-4 27 3L39 10L37 25L31 25L32 15L21 11L20 38H13L12 12C2 15-6 14-12 11L-13 22L-8 38H-15L-21 22L-22 15L-28 23L-29 38H-36L-36 20L-32 10C-37 2-36-8-28-12Z"/>
  <path d="M-30-11C-44-17-50-3-48 8C-47 15-50 20-54 22C-42 25-39 12-39 1C-39-3-36-5-33-5Z"/>
  <path d="M6-11L-3-19L6-20L1-29L11-28L9-38L18-34L19-44L28-36Z"/>
  <path d="M39-28h0M-21-3h0M-12-1h0M-3-1h0M6-2h0M15-5h0" stroke="#fcf0d4" stroke-width="4"/>
</g>
<g id="camel">
  <path d="M-38-8C-35-16-32-37-23-37C-15-37-15-19-10-19C-5-19-5-38 4-38C12-38 13-16 19-12C26-8 30-14 30-24C30-30 31-34 33-36L32-42L38-38C44-39 47-36 53-34C57-32 56-25 51-25L43-24C44-6 36 9 20 10L18 22L19 34L23 38H12L11 23L8 12L5 23L4 34L7 38H-3L-1 22L-2 11C-8 12-14 11-18 9L-19 22L-17 34L-13 38H-23L-26 21L-27 14L-32 23L-33 34L-30 38H-39L-39 21L-37 10L-39 0L-44 14L-47 12C-45 2-43-5-38-8Z"/>
  <path d="M42-32h0M-28-4h0M-19-3h0M-10-3h0M-1-3h0M8-3h0M-23-25h0M3-26h0" stroke="#fcf0d4" stroke-width="4"/>
</g>
<g id="sheep">
  <path d="M-28 12H-21V38H-28ZM-17 14H-10L-9 38H-16ZM5 14H12L11 38H4ZM16 12H23V38H16Z"/>
  <path d="M-34-16a11 11 0 0 1 16-10a11 11 0 0 1 19-2a11 11 0 0 1 19 5a11 11 0 0 1 11 15a11 11 0 0 1-2 19a11 11 0 0 1-17 9a12 12 0 0 1-19 1a11 11 0 0 1-19-2a11 11 0 0 1-13-14a11 11 0 0 1 5-21Z"/>
  <ellipse cx="-43" cy="-1" rx="7" ry="10"/>
  <path d="M24-27C32-36 44-28 48-19L53-9C53-3 45-1 40-4L26-10Z"/>
  <path d="M36-27C26-36 14-25 20-15C25-8 35-13 32-20C30-24 25-22 26-19M-27-7a5 5 0 1 1 6 5M-9-14a5 5 0 1 1 6 5M-14 6a5 5 0 1 1 6 5M5 3a5 5 0 1 1 6 5" fill="none" stroke="#fcf0d4" stroke-width="2.6"/>
  <path d="M42-18h0" stroke="#fcf0d4" stroke-width="4"/>
</g>
<g id="goat">
  <path d="M-30-9C-34-13-39-18-37-25C-32-20-28-15-24-12C-12-13 0-10 12-13C16-18 19-22 21-25L9-25L23-31C28-35 35-32 39-27L48-19C49-15 45-13 42-13C43-7 41-2 37 2L35-14L31-15C29-6 27 2 23 9L21 38H15L14 14L11 15L8 38H2L3 15L-1 19L-4 14L-8 19L-11 13L-15 16L-17 23L-13 38H-19L-24 22L-24 15L-29 24L-29 38H-35L-35 21L-32 10C-35 3-34-4-30-9Z"/>
  <path d="M33-31C30-49 10-54-3-40C9-46 21-43 25-30Z"/>
  <path d="M34-24h0" stroke="#fcf0d4" stroke-width="4"/>
  <path d="M-22-4l3 9M-13-4l3 9M-4-4l3 9M5-4l3 9M14-5l3 9" stroke="#fcf0d4" stroke-width="2.4"/>
</g>
<g id="ger" stroke="#141b57" stroke-width="2.6">
  <path d="M-22 16V-1L-6-14H6L22-1V16Z" fill="#fcf0d4"/>
  <path d="M-5 15V3H5V15Z" fill="#ff5a0a" stroke="none" transform="translate(2 1.5)"/>
  <path d="M-22-1H22M-5 16V3H5V16M-22 8H-5M5 8H22M-4-14L-11-1M4-14L11-1M-6-14q6-7 12 0" fill="none" stroke-width="2"/>
</g>
