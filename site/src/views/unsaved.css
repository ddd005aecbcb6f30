.unsaved {
  position: fixed;
  inset: auto 0 0;
  z-index: 3;
  display: flex;
  justify-content: center;
  align-items: center;
  gap: 12px;
  height: var(--warning-height);
  padding: 0 10px;
  background: var(--ink);
  color: white;
  font-size: 0.9rem;
  line-height: 1.2;
}

.unsaved button { flex: none; height: calc(100% - 4px); min-height: 0; padding: 0 10px }

@media print { .unsaved { display: none } }
