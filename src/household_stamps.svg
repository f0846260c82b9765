<g id="dog" stroke="#141b57" stroke-width="3">
  <path d="M-24 30Q0 46 24 30L27 39Q0 56-27 39Z" fill="#86cdf2"/>
  <path d="M-28-30C-18-46 18-46 28-30C34-14 33 8 27 22C20 40-20 40-27 22C-33 8-34-14-28-30Z" fill="#ffc414"/>
  <path d="M-22-38C-44-44-58-14-53 10C-50 22-37 20-34 8C-31-6-30-24-22-38ZM22-38C44-44 58-14 53 10C50 22 37 20 34 8C31-6 30-24 22-38Z" fill="#ff5a0a" stroke="none" transform="translate(4 3)"/>
  <path d="M-22-38C-44-44-58-14-53 10C-50 22-37 20-34 8C-31-6-30-24-22-38ZM22-38C44-44 58-14 53 10C50 22 37 20 34 8C31-6 30-24 22-38Z" fill="none"/>
  <path d="M-4-41C-4-20-6-10-14-2C-26 10-22 30 0 31C22 30 26 10 14-2C6-10 4-20 4-41Z" fill="#fcf0d4" stroke-width="2.2"/>
  <path d="M-8 21V32C-8 43 8 43 8 32V21L0 17Z" fill="#ff9dbb" stroke-width="2.4"/>
  <path d="M0 10V17Q-8 26-16 17M0 17Q8 26 16 17M0 24V33M-22-25q5-4 10-1M22-25q-5-4-10-1" fill="none" stroke-width="2.4"/>
  <path d="M-8 2Q0-2 8 2Q7 10 0 11Q-7 10-8 2Z"/>
  <path d="M-16-15h0M16-15h0" stroke-width="9"/>
</g>
<g id="rabbit" stroke="#141b57" stroke-width="3">
  <circle cx="42" cy="25" r="10" fill="#fcf0d4"/>
  <path d="M-25 6C-12-10 10-12 25-2C40 9 42 32 28 42H-22C-30 30-30 16-25 6Z" fill="#ff5a0a" stroke="none" transform="translate(4 3)"/>
  <path d="M-25 6C-12-10 10-12 25-2C40 9 42 32 28 42H-22C-30 30-30 16-25 6ZM22 14C8 9-2 22 6 35" fill="none"/>
  <path d="M24 43H-2C-8 43-7 34 0 34H14M-14 43H-30C-36 43-35 35-28 35H-18" fill="#fcf0d4"/>
  <path d="M-27-14C-36-30-32-50-23-53C-14-48-14-28-18-14ZM-17-14C-16-34-4-52 7-52C12-42 3-22-9-10Z" fill="#fcf0d4"/>
  <path d="M-23-23L-24-42M-9-22L1-42" stroke="#ff9dbb" stroke-width="5"/>
  <path d="M-48 4C-45-10-32-21-19-19C-4-16-2 2-10 11C-20 20-48 18-48 4Z" fill="#fcf0d4"/>
  <path d="M-27-5h0" stroke-width="7"/>
  <path d="M-47 2h0" stroke-width="6"/>
  <path d="M-45 8q4 4 8 1M-33 7l14 1M-33 10l12 6" fill="none" stroke-width="2"/>
</g>
