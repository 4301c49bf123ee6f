.colors { display: flex; justify-content: space-between; padding-block: 2px; }

.colors input {
  width: 20px;
  height: 20px;
  margin: 0;
  border: 1px solid light-dark(#0004, #fff6);
  border-radius: 50%;
  background-image: none;
  appearance: none;
  cursor: pointer;
}

.colors input::before { content: none; }
.colors input:checked { box-shadow: 0 0 0 2px var(--background), 0 0 0 4px var(--foreground); }
