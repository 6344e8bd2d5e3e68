.study { display: grid; grid-template-columns: minmax(0, 1fr); gap: 1rem }
header { display: flex; flex-wrap: wrap; align-items: center; justify-content: space-between; gap: 0.5rem; margin-top: 0.5rem }
h1 { margin: 0 }

.cards { display: grid; grid-template-columns: repeat(auto-fill, minmax(17rem, 1fr)); gap: 0.75rem; padding: 0; outline: none; list-style: none }
.cards:empty { display: none }

.cards li {
  display: grid;
  grid-template-columns: auto minmax(0, 1fr) auto;
  align-items: start;
  gap: 0.25rem;
  margin: 0;
  padding: 0.6rem 0.3rem 0.6rem 0.6rem;
  border-radius: var(--radius);
  background: var(--background);
}

.cards a {
  display: grid;
  place-items: center;
  width: 5rem;
  height: 5rem;
  margin-right: 0.5rem;
  border: 1px solid var(--primary);
  border-radius: 4px;
  background: var(--card);
  color: inherit;
  font-size: 3.6rem;
  line-height: 1;
  text-decoration: none;
}

.answer { display: grid; align-self: stretch; align-content: center; justify-items: start; gap: 0.15rem; overflow-wrap: anywhere }
.answer p { margin: 0 }
.name { font: 600 1.15rem / 1.2 var(--font-heading) }
.readings { font-size: 0.85rem }
.cover { width: 100%; height: 3.5rem; border-style: dashed }
