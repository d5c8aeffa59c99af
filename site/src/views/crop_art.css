.crop-art {
  flex: none;
  width: var(--art-size, 26px);
  height: var(--art-size, 26px);
  stroke-linecap: round;
}

.stems { fill: none; stroke: var(--stem, #6d9a4e); stroke-width: 1.6; }
.leaves { fill: #55934f; }
.body { fill: var(--body); }
.marks { fill: none; stroke: var(--marks, #00000038); stroke-width: 1.2; }

[data-crop="wheat"] { --body: #dfa93c; --stem: #c39434; }
[data-crop="barley"] { --body: #c9a55f; --stem: #bda56f; }
[data-crop="maize"] { --body: #f1c232; }
[data-crop="lettuce"] { --body: #a5d164; }
[data-crop="bean"] { --body: #b2533f; --marks: #ffe9d6; }
[data-crop="cabbage"] { --body: #9a6bb5; --marks: #ffffff80; }
[data-crop="kale"] { --body: #3f8f75; --marks: #ffffff80; }
[data-crop="rice"] { --body: #d8bd6e; }
[data-crop="pea"] { --body: #c0e27c; }
[data-crop="beet"] { --body: #ab2f63; --marks: #ffffff70; }
[data-crop="chard"] { --body: #ee4f66; }
[data-crop="onion"] { --body: #d79a5a; }
[data-crop="tomato"] { --body: #e04630; --marks: #ffffff90; }
[data-crop="pumpkin"] { --body: #ee8626; }
[data-crop="squash"] { --body: #eccb45; }
[data-crop="carrot"] { --body: #f07a2b; }
