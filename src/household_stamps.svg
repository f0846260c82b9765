<g id="dog" stroke="#141b57" stroke-width="3">
  <path d="M-24 30Q0 46 24 30L27 39Q0 56-27 39Z" fill="#86cdf2"/>
  <path d="M-28-30C-18-46 18-46 28-30C34-14 33 8 27 22C20 40-20 40-27 22C-33 8-34-14-28-30Z" fill="#ffc414"/>
  <path d="M-22-38C-44-44-58-14-53 10C-50 22-37 20-34 8C-31-6-30-24-22-38ZM22-38C44-44 58-14 53 10C50 22 37 20 34 8C31-6 30-24 22-38Z" fill="#ff5a0a" stroke="none" transform="translate(4 3)"/>
  <path d="M-22-38C-44-44-58-14-53 10C-50 22-37 20-34 8C-31-6-30-24-22-38ZM22-38C44-44 58-14 53 10C50 22 37 20 34 8C31-6 30-24 22-38Z" fill="none"/>
  <path d="M-4-41C-4-20-6-10-14-2C-26 10-22 30 0 31C22 30 26 10 14-2C6-10 4-20 4-41Z" fill="#fcf0d4" stroke-width="2.2"/>
  <path d="M-8 21V32C-8 43 8 43 8 32V21L0 17Z" fill="#ff9dbb" stroke-width="2.4"/>
  <path d="M0 10V17Q-8 26-16 17M0 17Q8 26 16 17M0 24V33M-22-25q5-4 10-1M22-25q-5-4-10-1" fill="none" stroke-width="2.4"/>
  <path d="M-8 2Q0-2 8 2Q7 10 0 11Q-7 10-8 2Z"/>
  <path d="M-16-15h0M16-15h0" stroke-width="9"/>
</g>
<g id="rabbit" stroke="#141b57" stroke-width="3">
  <circle cx="42" cy="25" r="10" fill="#fcf0d4"/>
  <path d="M-25 6C-12-10 10-12 25-2C40 9 42 32 28 42H-22C-30 30-30 16-25 6Z" fill="#ff5a0a" stroke="none" transform="translate(4 3)"/>
  <path d="M-25 6C-12-10 10-12 25-2C40 9 42 32 28 42H-22C-30 30-30 16-25 6ZM22 14C8 9-2 22 6 35" fill="none"/>
  <path d="M24 43H-2C-8 43-7 34 0 34H14M-14 43H-30C-36 43-35 35-28 35H-18" fill="#fcf0d4"/>
  <path d="M-27-14C-36-30-32-50-23-53C-14-48-14-28-18-14ZM-17-14C-16-34-4-52 7-52C12-42 3-22-9-10Z" fill="#fcf0d4"/>
  <path d="M-23-23L-24-42M-9-22L1-42" stroke="#ff9dbb" stroke-width="5"/>
  <path d="M-48 4C-45-10-32-21-19-19C-4-16-2 2-10 11C-20 20-48 18-48 4Z" fill="#fcf0d4"/>
  <path d="M-27-5h0" stroke-width="7"/>
  <path d="M-47 2h0" stroke-width="6"/>
  <path d="M-45 8q4 4 8 1M-33 7l14 1M-33 10l12 6" fill="none" stroke-width="2"/>
</g>
<g id="glasses" stroke="#141b57" stroke-width="3" fill="none" transform="rotate(-10)">
  <path d="M-48 4L-32-30Q-26-39-18-29M48 4L32-30Q26-39 18-29" stroke-width="4.5"/>
  <circle cx="-28" cy="10" r="21" fill="#86cdf2" stroke="none"/><circle cx="28" cy="10" r="21" fill="#86cdf2" stroke="none"/>
  <g stroke="#ff5a0a" stroke-width="6" transform="translate(4 3)"><circle cx="-28" cy="10" r="21"/><circle cx="28" cy="10" r="21"/></g>
  <circle cx="-28" cy="10" r="21" stroke-width="5"/><circle cx="28" cy="10" r="21" stroke-width="5"/>
  <path d="M-8 4Q0-5 8 4" stroke-width="5"/>
  <path d="M-36 11l11-10M-30 18l11-10M20 11l11-10M26 18l11-10" stroke="#fcf0d4"/>
</g>
<g id="book" stroke="#141b57" stroke-width="3" transform="rotate(-8) scale(0.94)">
  <path d="M-50-24H50V30H8Q0 37-8 30H-50Z" fill="#ff5a0a" stroke="none" transform="translate(4 3)"/>
  <path d="M-50-24H50V30H8Q0 37-8 30H-50Z" fill="none"/>
  <path d="M12 22V47L18 41L24 47V20Z" fill="#ffc414" stroke-width="2.4"/>
  <path d="M0-25Q-20-39-43-31V22Q-20 15 0 28Q20 15 43 22V-31Q20-39 0-25ZM0-25V28" fill="#fcf0d4"/>
  <path d="M-35-21q14-4 27 4M-35-11q14-4 27 4M-35-1q14-4 27 4M-35 9q8-2 16 0M35-21q-14-4-27 4M35-11q-14-4-27 4M35-1q-14-4-27 4M35 9q-14-4-27 4" fill="none" stroke-width="2.2"/>
</g>
<g id="phone" stroke="#141b57" stroke-width="3" transform="rotate(14)">
  <rect x="-22" y="-44" width="52" height="94" rx="9" fill="#ff5a0a" stroke="none"/>
  <rect x="-26" y="-47" width="52" height="94" rx="9" fill="none"/>
  <path d="M-20-34H20V31H-20Z" fill="#86cdf2" stroke-width="2.4"/>
  <path d="M-9-19L-3-11L-6-6Q-3 3 4 7L8 4L14 11C6 24-22-8-9-19Z" stroke-width="2"/>
  <path d="M-6-40H6M-35-15q-6 15 0 30M-44-21q-9 21 0 42M38-15q6 15 0 30M47-21q9 21 0 42" fill="none"/>
  <circle cy="39" r="4" fill="#ffc414" stroke-width="2"/>
</g>
<g id="teddy" stroke="#141b57" stroke-width="3" fill="#ffc414">
  <path d="M-14 2L-35 6C-45 10-41 23-31 21L-16 17ZM14 2L35 6C45 10 41 23 31 21L16 17Z"/>
  <ellipse cy="20" rx="22" ry="25"/><ellipse cy="23" rx="11" ry="13" fill="#fcf0d4" stroke-width="2.2"/>
  <circle cx="-23" cy="38" r="13"/><circle cx="23" cy="38" r="13"/>
  <circle cx="-21" cy="-41" r="11"/><circle cx="21" cy="-41" r="11"/>
  <path d="M-27-45h0M18-45h0M-27 35h0M19 35h0" stroke="#ff5a0a" stroke-width="11" transform="translate(4 3)"/>
  <ellipse cy="-23" rx="26" ry="23"/><ellipse cy="-14" rx="11" ry="9" fill="#fcf0d4" stroke-width="2.2"/>
  <path d="M-11-28h0M11-28h0M-1-18h2" stroke-width="6"/>
  <path d="M0-17v5M-5-11q5 3 5-1q0 4 5 1" fill="none" stroke-width="2"/>
  <path d="M0 3L-14-3V10ZM0 3L14-3V10Z" fill="#ff5a0a" stroke-width="2.2"/>
</g>
<g id="parcel" stroke="#141b57" stroke-width="3">
  <path d="M-42-14L-22-32H42L22-14ZM-42-14H22V38H-42Z" fill="#ffc414" stroke="none"/>
  <path d="M20-16L39-33V17L20 35Z" fill="#ff5a0a" stroke="none" transform="translate(4 3)"/>
  <path d="M-42-14L-22-32H42V20L22 38H-42ZM-42-14H22L42-32M22-14V38" fill="none"/>
  <path d="M-16 38V-14L4-32M-32-23H32V29M-6-23C-30-30-24-52-12-42Q-7-36-6-23C0-48 20-48 15-37Q10-29-6-23" fill="none" stroke-width="3.4"/>
  <path d="M-9 10H16V31H-9Z" fill="#fcf0d4" stroke-width="2.2"/>
  <path d="M-4 17H11M-4 24H7" stroke-width="2.2"/>
</g>
