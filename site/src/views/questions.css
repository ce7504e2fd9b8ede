.questions { display: flex; flex-wrap: wrap; align-items: end; gap: 0.75rem 1.25rem; }
.questions > label, .question { display: grid; gap: 0.3rem; font-size: 0.875rem; font-weight: 500; }
.switches { display: flex; flex: 1 1 10rem; flex-wrap: wrap; gap: 0.35rem 1.25rem; }
.switches label { font-size: 0.925rem; }
p { margin: 0; }
